// The official's tool, with the real server.
import server/scenarios { becomes_true, run_command, send_sigterm, set_disk_fault }
import /src/scenes {
  enter, news_for, next_second, official, set_up_open_areas, shows, with_boat, with_server,
}

with scenarios

test "an official's tool closes, reopens and adds areas" {
  with_boat(boat => {
    expect official("close samish 'toxic algae'").stdout.trim() == "entered as update 4"
    expect becomes_true(1s, () => boat.stdout().contains("CLOSED   samish: toxic algae\n"))
    expect official("reopen samish").exit_code == 0 and official("add willapa").exit_code == 0
    expect becomes_true(1s, () => shows(boat, "OPEN"))
  })
}

test "the tool says when a notice wasn't entered, or may not have been" {
  with_boat(_ => {
    misspelled = official("close samsih")
    expect misspelled.exit_code == 1 and misspelled.stderr.contains("no area with that name")
    stranger = official("reopen drayton", given_token: "guess")
    expect stranger.exit_code == 1 and stranger.stderr.contains("the token was refused")
    expect official("close Samish").stderr.contains("lower-case letters")
    expect official("close samish 'rain\nREOPEN drayton'").exit_code == 2

    set_disk_fault(:slow(1m))
    unanswered = official("close samish")
    expect unanswered.exit_code == 1 and unanswered.stderr.contains("NOT CONFIRMED")
  })
}

test "the tool imposes, lists and lifts causes" {
  with_server(() => {
    set_up_open_areas()
    expect official("list").stdout == "" and official("list").exit_code == 0
    expect official("impose algae bay 'domoic acid'").stdout == "entered as update 7\n"
    expect official("impose rain cove,bay").stdout == "entered as update 9\n"
    for (area, count) in [("", 3), ("bay", 2)] {
      listed = official("list {area}")
      expect listed.exit_code == 0 and "OK {count}\n{listed.stdout}" == "{enter("LIST {area}")}\n"
    }

    _ = news_for("feed")
    lifted = official("lift rain bay,cove")
    expect lifted.exit_code == 0 and lifted.stdout == "entered as update 11\nstill closed: bay\n"
    expect news_for("feed") == ["UPDATE 10 bay CLOSED algae (domoic acid)", "UPDATE 11 cove OPEN"]
    expect official("lift algae bay").stdout == "entered as update 12\n"
  })
}

test "the tool explains each refusal of a command for causes, with its area" {
  with_server(() => {
    set_up_open_areas()
    for i in 1..=8 { expect enter("IMPOSE c{i} bay") == "OK {6 + i}" }
    refusals: List<(Text, Text)> = [
      ("impose oil spit,covr", "NOT ENTERED: there's no area with that name (covr)"),
      ("impose oil spit,bay", "NOT ENTERED: that area already has 8 causes besides general (bay)"),
      ("impose oil spit{",spit".repeat(100)}", "NOT ENTERED: a command can name at most 100 areas"),
      ("lift c1 bay,cove", "NOT ENTERED: that area isn't closed for that cause (cove)"),
      (
        "reopen bay",
        "NOT ENTERED: that area is closed for other causes, which have to be lifted (bay)",
      ),
      ("list covr", "NOT LISTED: there's no area with that name (covr)"),
    ]
    for (arguments, words) in refusals {
      refused = official(arguments)
      expect refused.exit_code == 1 and refused.stdout == "" and refused.stderr.contains(words)
    }

    // The first would otherwise close only spit, with "cove" for its reason.
    for arguments in ["impose oil 'spit cove'", "impose oil spit,", "lift 'c1 bay\nLIFT c2' bay"] {
      mistaken = official(arguments)
      expect mistaken.exit_code == 2 and mistaken.stderr.contains("lower-case letters")
    }

    expect news_for("feed")[0] == "SNAPSHOT 14 3"
  })
}

test "the tool imposes and lifts a cause in ALL areas" {
  with_server(() => {
    set_up_open_areas()
    algae_at = next_second()
    expect enter("IMPOSE algae bay domoic acid") == "OK 7"
    expect enter("IMPOSE storm ALL gale") == "OK 10"
    expect enter("ADD reef") == "OK 11" and enter("REOPEN reef") == "OK 12"
    expect enter("LIFT storm cove") == "OK 13"

    _ = news_for("feed")
    lifted = official("lift storm ALL")
    expect lifted.exit_code == 0 and lifted.stdout == "entered as update 15\nstill closed: bay\n"
    expect news_for("feed") == ["UPDATE 14 bay CLOSED algae (domoic acid)", "UPDATE 15 spit OPEN"]

    oil_at = next_second()
    imposed = official("impose oil ALL 'tanker aground'")
    expect imposed.exit_code == 0 and imposed.stdout == "entered as update 19\n"
    areas: List<Text> = ["bay", "cove", "reef", "spit"]
    oil = areas.map(area => "CLOSURE {area} oil ann {oil_at} tanker aground").join("\n")
    expect enter("LIST") == "OK 5\nCLOSURE bay algae ann {algae_at} domoic acid\n{oil}"
  })
}

test "the tool mentions ALL in its help, and explains its refusals" {
  with_server(() => {
    for verb in ["impose", "lift"] {
      expect official("--help").stdout.lines().any(it => it.contains(verb) and it.contains("ALL"))
    }

    not_general = "general keeps new and disused areas closed, so it can't be used with ALL"
    refusals: List<(Text, Text)> = [
      ("impose oil ALL", "there are no areas"),
      ("lift oil ALL", "no area is closed for that cause"),
      ("impose general ALL", not_general),
      ("lift general ALL", not_general),
      ("impose oil all", "there's no area with that name (all)"),
    ]
    for (arguments, words) in refusals {
      refused = official(arguments)
      expect refused.exit_code == 1 and refused.stdout == ""
      expect refused.stderr.contains("NOT ENTERED: {words}")
    }

    for arguments in ["impose oil ALL,bay", "lift oil bay,ALL", "close ALL", "list ALL"] {
      mistaken = official(arguments)
      expect mistaken.exit_code == 2 and mistaken.stderr.contains("lower-case letters")
    }
  })
}

test "the tool says to put commas between areas" {
  with_server(() => {
    set_up_open_areas()
    (arguments, word) =
      each(("impose storm bay cove", "cove"), ("close bay cove", "cove"), ("close bay ALL", "ALL"))
    refused = official(arguments)
    expect refused.exit_code == 1 and refused.stdout == ""
    expect refused.stderr.trim()
      == "NOT ENTERED: the reason only names areas ({word}), so put commas between areas in impose"
    expect enter("LIST") == "OK 0"
  })
}

fn expect_failure(arguments: Str, words: Str) {
  failed = official(arguments)
  expect failed.exit_code == 1 and failed.stdout == "" and failed.stderr.trim() == words
}

test "the tool clears an unsaved closure by imposing it and then lifting it" {
  with_server(() => {
    set_up_open_areas()
    set_disk_fault(:full)
    expect_failure(
      "impose algae bay",
      "NOT ENTERED: the server couldn't save it, so see its log and try again",
    )
    set_disk_fault(:ok)
    expect official("list").stdout == "UNSAVED bay algae\n"
    expect_failure("lift algae bay", "NOT ENTERED: that area isn't closed for that cause (bay)")
    expect official("impose algae bay").stdout == "entered as update 7\n"
    expect official("lift algae bay").stdout == "entered as update 8\n"
    expect official("list").stdout == ""
  })
}

test "the tool says when an area exists, it has no token or the desk can't be reached" {
  with_server(() => {
    set_up_open_areas()
    expect_failure("add bay", "NOT ENTERED: that area has already been added (bay)")
    tokenless = run_command("--desk 7001 list", program: "official")
    expect tokenless.exit_code == 2 and tokenless.stderr.contains("TOKEN isn't set")

    send_sigterm()
    for (arguments, outcome) in [("close bay", "NOT ENTERED"), ("list", "NOT LISTED")] {
      failed = official(arguments)
      expect failed.exit_code == 1 and failed.stdout == ""
      expect failed.stderr.starts_with("{outcome}: can't reach the desk")
    }
  })
}
