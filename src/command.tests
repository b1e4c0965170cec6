// The commands for causes, as an official and a boat see them.
import tasks
import server/scenarios { checkpoint, kill, power_loss, set_disk_fault, start, wait, write_bytes }
import ./scenes {
  enter, news_for, next_second, send, set_up_open_areas, sign_in, launch_boat, receive, with_server,
}

with scenarios

// The scene starts at update 6, with bay, cove and spit open, and a boat that has had its snapshot.
fn with_open_areas(scene: fn()) {
  with_server(() => {
    set_up_open_areas()
    expect news_for("feed")[0] == "SNAPSHOT 6 3"
    scene()
  })
}

test "IMPOSE makes one update for each area in the order named, which a boat shows" {
  with_open_areas(() => {
    sign_in("bo")
    boat = launch_boat("boat")
    expect enter("IMPOSE algae bay domoic acid") == "OK 7"
    expect enter("IMPOSE rain cove,bay,cove 2 inches", "bo") == "OK 9"
    expect news_for("feed") == [
      "UPDATE 7 bay CLOSED algae (domoic acid)",
      "UPDATE 8 cove CLOSED rain (2 inches)",
      "UPDATE 9 bay CLOSED algae (domoic acid); rain (2 inches)",
    ]
    expect boat.stdout().contains("CLOSED   bay: algae (domoic acid); rain (2 inches)\n")
  })
}

test "imposing a cause again replaces only its reason, and a restart keeps it all" {
  with_open_areas(() => {
    sign_in("bo")
    algae_at = next_second()
    expect enter("IMPOSE algae bay domoic acid") == "OK 7"
    rain_at = next_second()
    expect enter("IMPOSE rain cove,bay,cove 2 inches", "bo") == "OK 9"
    wait(5s)
    expect enter("IMPOSE rain bay 3 inches") == "OK 10"

    kill()
    start([])
    sign_in("ann")
    bay = "CLOSURE bay algae ann {algae_at} domoic acid\nCLOSURE bay rain bo {rain_at} 3 inches"
    expect enter("LIST bay") == "OK 2\n{bay}"
    expect enter("LIST spit") == "OK 0"
    expect enter("LIST") == "OK 3\n{bay}\nCLOSURE cove rain bo {rain_at} 2 inches"
  })
}

test "a refusal names the first thing that's wrong, changes nothing and keeps the connection" {
  with_open_areas(() => {
    expect enter("IMPOSE algae bay") == "OK 7" and enter("IMPOSE rain bay") == "OK 8"
    listed = enter("LIST")
    too_many = "spit{",spit".repeat(100)}"
    refusals: List<(Text, Text)> = [
      ("REOPEN bay", "other_causes"),
      ("IMPOSE oil spit,covr", "no_such_area covr"),
      ("IMPOSE oil zed,covr", "no_such_area zed"),
      ("IMPOSE Oil covr", "bad_cause"),
      ("IMPOSE {"c".repeat(21)} Spit \u{1b}", "bad_cause"),
      ("IMPOSE oil spit,", "bad_name"),
      ("IMPOSE oil {too_many},Spit \u{1b}", "bad_name"),
      ("IMPOSE oil {too_many}", "too_many_named"),
      ("IMPOSE oil {too_many} \u{1b}", "too_many_named"),
      ("IMPOSE oil covr \u{1b}", "bad_reason"),
      ("IMPOSE oil spit {"x".repeat(2_000)}", "bad_reason"),
      ("LIFT algae bay,cove", "no_such_closure cove"),
      ("LIFT algae cove,covr", "no_such_closure cove"),
      ("LIFT algae bay,covr,cove", "no_such_area covr"),
      ("LIFT general bay", "no_such_closure bay"),
      ("LIFT Algae Bay", "bad_cause"),
      ("LIFT algae ,bay", "bad_name"),
      ("LIFT algae {too_many}", "too_many_named"),
      ("LIST covr", "no_such_area covr"),
      ("IMPOSE oil all", "no_such_area all"),
      ("IMPOSE general ALL", "bad_cause"),
      ("IMPOSE general ALL \u{1b}", "bad_cause"),
      ("IMPOSE Oil ALL", "bad_cause"),
      ("IMPOSE oil ALL \u{1b}", "bad_reason"),
      ("IMPOSE oil ALL,bay", "bad_name"),
      ("IMPOSE general bay,ALL", "bad_name"),
      ("IMPOSE oil All", "bad_name"),
      ("LIFT storm ALL", "no_such_closure ALL"),
      ("LIFT general ALL", "bad_cause"),
      ("LIFT algae all", "no_such_area all"),
      ("LIFT algae ALL,bay", "bad_name"),
      ("ADD ALL", "bad_name"),
      ("CLOSE ALL", "bad_name"),
      ("REOPEN ALL", "bad_name"),
      ("LIST ALL", "bad_name"),
    ]
    for (line, word) in refusals { expect enter(line) == "ERR {word}" }

    expect enter("LIST") == listed
    expect news_for("later")
      == ["SNAPSHOT 8 3", "AREA bay CLOSED algae; rain", "AREA cove OPEN", "AREA spit OPEN"]
  })
}

test "a line with missing or extra parts ends the connection, as does a long CLOSE" {
  with_open_areas(() => {
    long_close = "CLOSE bay {"x".repeat(1_015)}"
    line = each(
      "IMPOSE",
      "IMPOSE Oil",
      "IMPOSE oil ",
      "LIFT oil",
      "LIFT Oil bay x",
      "LIFT oil ALL x",
      long_close,
    )
    reply = write_bytes("ann", "{line}\nCLOSE bay\n", 1s)
    expect reply.bytes() == "ERR bad_command\n" and reply.is_closed()
    expect news_for("feed") == []
  })
}

test "a CLOSE is read up to 1,024 bytes, and an IMPOSE up to 256 KiB" {
  with_open_areas(() => {
    expect enter("CLOSE bay ".pad_end(1_024, 'x')) == "ERR bad_reason"
    expect enter("IMPOSE rain bay ".pad_end(262_144, 'x')) == "ERR bad_reason"
    reply = write_bytes("ann", "IMPOSE rain bay ".pad_end(262_145, 'x') + "\n", 1s)
    expect reply.bytes() == "ERR bad_command\n" and reply.is_closed()
  })
}

test "a reason that doesn't fit the feed is still listed, and a ninth cause is refused" {
  with_open_areas(() => {
    (fits, too_long) = ("x".repeat(194), "x".repeat(195))
    expect enter("IMPOSE oil spit {fits}") == "OK 7"
      and enter("IMPOSE oil spit {too_long}") == "OK 8"
    expect news_for("feed") == ["UPDATE 7 spit CLOSED oil ({fits})", "UPDATE 8 spit CLOSED oil"]
    expect enter("LIST spit").ends_with("Z {too_long}")

    for i in 1..=7 { expect enter("IMPOSE c{i} spit") == "OK {8 + i}" }
    expect enter("IMPOSE c8 cove,spit,covr") == "ERR too_many_causes spit"
    expect enter("LIST cove") == "OK 0"
    expect enter("CLOSE spit") == "OK 16"
    expect news_for("feed").last()
      == "UPDATE 16 spit CLOSED c1; c2; c3; c4; c5; c6; c7; general; oil"
    expect enter("IMPOSE c7 spit") == "OK 17" and enter("IMPOSE general spit") == "OK 18"
  })
}

test "the longest IMPOSE is taken, and each of its notices is logged" {
  with_server(() => {
    sign_in("ann")
    names = List.filled_by(100, i => i.zero_pad(64))
    expect send("ann", names.map(name => "ADD {name}\n").join("")).ends_with("OK 100\n")

    since = checkpoint()
    expect enter("IMPOSE {"c".repeat(20)} {names.join(",")} {"x".repeat(200)}") == "OK 200"
    logged = since.log_lines()
    for i, name in names {
      expect logged.any(line => line.contains("notice {101 + i} by ann") and line.contains(name))
    }
  })
}

test "the log has the part of its command that each notice is about" {
  with_open_areas(() => {
    since = checkpoint()
    commands = [
      "ADD reef survey",
      "REOPEN reef",
      "CLOSE spit",
      "IMPOSE rain cove,bay 2 inches",
      "LIFT rain ALL",
    ]
    expect commands.map(command => enter(command)) == ["OK 7", "OK 8", "OK 9", "OK 11", "OK 13"]
    expect since.log_lines() == [
      `notice 7 by ann: add("reef", "survey")`,
      `notice 8 by ann: reopen("reef")`,
      `notice 9 by ann: close("spit", "")`,
      `notice 10 by ann: impose("rain", ["cove"], "2 inches")`,
      `notice 11 by ann: impose("rain", ["bay"], "2 inches")`,
      `notice 12 by ann: lift("rain", ["bay"])`,
      `notice 13 by ann: lift("rain", ["cove"])`,
    ]
  })
}

test "LIFT removes only its own cause, and names the areas that stay closed" {
  with_open_areas(() => {
    expect enter("IMPOSE algae bay,spit") == "OK 8"
      and enter("IMPOSE rain bay,cove,spit") == "OK 11"
    _ = news_for("feed")
    expect enter("LIFT rain spit,cove,bay,spit") == "OK 14 STILL_CLOSED spit,bay"
    expect enter("LIFT algae bay,bay") == "OK 15"
    expect news_for("feed") == [
      "UPDATE 12 spit CLOSED algae",
      "UPDATE 13 cove OPEN",
      "UPDATE 14 bay CLOSED algae",
      "UPDATE 15 bay OPEN",
    ]
  })
}

test "CLOSE and REOPEN are for the general cause, which IMPOSE and LIFT can name too" {
  with_open_areas(() => {
    expect enter("IMPOSE algae bay domoic acid") == "OK 7" and enter("CLOSE bay survey") == "OK 8"
    expect enter("REOPEN bay") == "ERR other_causes"
    expect enter("LIFT algae bay") == "OK 9 STILL_CLOSED bay" and enter("REOPEN bay") == "OK 10"
    expect enter("IMPOSE general bay storm") == "OK 11" and enter("LIFT general bay") == "OK 12"
    expect news_for("feed") == [
      "UPDATE 7 bay CLOSED algae (domoic acid)",
      "UPDATE 8 bay CLOSED algae (domoic acid); general (survey)",
      "UPDATE 9 bay CLOSED survey",
      "UPDATE 10 bay OPEN",
      "UPDATE 11 bay CLOSED storm",
      "UPDATE 12 bay OPEN",
    ]
  })
}

test "CLOSE and REOPEN aren't refused in the same way as IMPOSE and LIFT of the general cause" {
  with_open_areas(() => {
    expect enter("REOPEN bay") == "OK 7" and enter("LIFT general bay") == "ERR no_such_closure bay"
    expect enter("CLOSE bay") == "OK 8" and enter("IMPOSE rain bay") == "OK 9"
    expect enter("REOPEN bay") == "ERR other_causes"
    expect enter("LIFT general bay") == "OK 10 STILL_CLOSED bay"
    expect enter("CLOSE reef") == "ERR no_such_area"
    expect enter("IMPOSE general reef") == "ERR no_such_area reef"
  })
}

test "officials who act at once each get a run of numbers, and don't undo each other's causes" {
  with_open_areas(() => {
    for official in ["bo", "cy"] { sign_in(official) }
    expect enter("IMPOSE rain bay,cove") == "OK 8"
    (imposed, lifted, lifted_too) = simulate(
      only: [],
      () => tasks.all(
        () => enter("IMPOSE algae cove,bay"),
        () => enter("LIFT rain bay,cove", "bo"),
        () => enter("LIFT rain bay,cove", "cy"),
      ),
    )

    expect imposed is "OK 10" | "OK 12"
    accepted = if imposed == "OK 10" { "OK 12 STILL_CLOSED bay,cove" } else { "OK 10" }
    expect [lifted, lifted_too].sorted() == ["ERR no_such_closure bay", accepted]
    expect news_for("later")
      == ["SNAPSHOT 12 3", "AREA bay CLOSED algae", "AREA cove CLOSED algae", "AREA spit OPEN"]
  })
}

test "whatever fails, a command takes effect in all of its areas or in none" {
  with_open_areas(() => {
    expect enter("IMPOSE rain bay,cove,spit") == "OK 9"
    _ = news_for("feed")
    (command, status) = each(
      ("IMPOSE algae spit,bay,cove", "CLOSED algae; rain"),
      ("LIFT rain spit,bay,cove", "OPEN"),
      ("IMPOSE algae ALL", "CLOSED algae; rain"),
      ("LIFT rain ALL", "OPEN"),
    )
    (reply, heard) = simulate(() => (enter(command), receive("feed")))

    power_loss()
    start([])
    after = news_for("after")
    is_saved = after[0] == "SNAPSHOT 12 3"
    if is_saved {
      expect reply != "ERR not_saved"
    } else {
      expect after[0] == "SNAPSHOT 9 3" and reply != "OK 12" and not heard.contains("UPDATE")
    }

    expected = if is_saved { status } else { "CLOSED rain" }
    expect after[1..] == ["AREA bay {expected}", "AREA cove {expected}", "AREA spit {expected}"]
  })
}

// ## ALL

test "IMPOSE of ALL closes each area that there is, and none that's added later" {
  with_open_areas(() => {
    boat = launch_boat("boat")
    expect enter("IMPOSE algae bay domoic acid") == "OK 7"
    expect enter("IMPOSE storm ALL gale") == "OK 10"
    expect news_for("feed")[1..] == [
      "UPDATE 8 bay CLOSED algae (domoic acid); storm (gale)",
      "UPDATE 9 cove CLOSED storm (gale)",
      "UPDATE 10 spit CLOSED storm (gale)",
    ]

    expect enter("ADD reef") == "OK 11" and enter("REOPEN reef") == "OK 12"
    expect boat.stdout().contains("OPEN     reef\n") and enter("LIST reef") == "OK 0"
  })
}

test "ALL goes in byte order, and takes in closed areas and one that's named all" {
  with_server(() => {
    sign_in("ann")
    expect enter("IMPOSE oil ALL") == "ERR no_such_area ALL"
    expect enter("LIFT oil ALL") == "ERR no_such_closure ALL"
    for name in ["bay2", "bay.2", "bay", "all", "bay-10", "9", "10"] { _ = enter("ADD {name}") }
    expect enter("IMPOSE oil all") == "OK 8"
    _ = news_for("feed")
    expect enter("IMPOSE oil ALL") == "OK 15"
    names = ["10", "9", "all", "bay", "bay-10", "bay.2", "bay2"]
    expect news_for("feed")
      == List.filled_by(7, i => "UPDATE {9 + i} {names[i]} CLOSED general; oil")
    expect enter("LIFT oil ALL") == "OK 22 STILL_CLOSED {names.join(",")}"
  })
}

test "LIFT of ALL removes only its own cause, and passes over the areas without it" {
  with_open_areas(() => {
    expect enter("IMPOSE storm spit,bay") == "OK 8" and enter("IMPOSE algae bay,cove") == "OK 10"
    _ = news_for("feed")
    expect enter("LIFT storm ALL") == "OK 12 STILL_CLOSED bay"
    expect news_for("feed") == ["UPDATE 11 bay CLOSED algae", "UPDATE 12 spit OPEN"]
    expect enter("LIFT storm ALL") == "ERR no_such_closure ALL"
    expect enter("LIFT algae ALL") == "OK 14"
  })
}

test "officials who impose and lift ALL at once each act on the areas as the last one left them" {
  with_open_areas(() => {
    for official in ["bo", "cy"] { sign_in(official) }
    expect enter("IMPOSE rain cove") == "OK 7"
    (imposed, lifted, other) = simulate(
      only: [],
      () => tasks.all(
        () => enter("IMPOSE rain ALL"),
        () => enter("LIFT rain ALL", "bo"),
        () => enter("CLOSE spit", "cy"),
      ),
    )

    after = news_for("later")
    if after[0] == "SNAPSHOT 14 3" {
      expect after[1..] == ["AREA bay OPEN", "AREA cove OPEN", "AREA spit CLOSED"]
      expect lifted == if other == "OK 14" { "OK 13" } else { "OK 14 STILL_CLOSED spit" }
    } else {
      expect after[..3] == ["SNAPSHOT 12 3", "AREA bay CLOSED rain", "AREA cove CLOSED rain"]
      expect after[3] == "AREA spit CLOSED general; rain"
      expect imposed == if other == "OK 12" { "OK 11" } else { "OK 12" }
    }
  })
}

test "IMPOSE of ALL is refused whole if an area has no room for its cause" {
  with_open_areas(() => {
    for i in 1..=8 { expect enter("IMPOSE c{i} spit,cove") == "OK {6 + 2 * i}" }
    expect enter("IMPOSE storm ALL") == "ERR too_many_causes cove" and enter("LIST bay") == "OK 0"
    expect enter("IMPOSE c8 ALL") == "OK 25"
  })
}

test "an area that's added during an IMPOSE of ALL is closed by it if it has the lower number" {
  with_open_areas(() => {
    sign_in("bo")
    set_disk_fault(:slow(1s))
    (added, imposed) = simulate(
      only: [],
      () => tasks.all(() => enter("ADD reef"), () => enter("IMPOSE oil ALL", "bo")),
    )

    expect (added, imposed) == ("OK 7", "OK 11") or (added, imposed) == ("OK 10", "OK 9")
    expect news_for("later").has("AREA reef CLOSED general; oil") == (added == "OK 7")
  })
}

// ## A space in place of a comma

test "a reason that only names areas is refused, after any other refusal" {
  with_open_areas(() => {
    for rest in ["cove", "cove,spit", "cove spit"] {
      expect enter("IMPOSE storm bay {rest}") == "ERR reason_is_area cove"
    }

    expect enter("CLOSE bay cove") == "ERR reason_is_area cove"
    expect enter("IMPOSE storm bay ALL") == "ERR reason_is_area ALL"
    expect enter("IMPOSE storm reef cove") == "ERR no_such_area reef"
    expect enter("IMPOSE storm bay,reef cove") == "ERR no_such_area reef"
    expect enter("CLOSE reef cove") == "ERR no_such_area"
    expect enter("LIST") == "OK 0" and news_for("feed") == []
    wait(5s)
    expect receive("feed").starts_with("HEARTBEAT 6 ")

    for i in 1..=8 { expect enter("IMPOSE c{i} spit") == "OK {6 + i}" }
    expect enter("IMPOSE storm ALL cove") == "ERR too_many_causes spit"
  })
}

test "a reason with a word that isn't an area is kept as written, and so is any reason of ADD" {
  with_open_areas(() => {
    expect enter("IMPOSE storm bay cove outfall leak") == "OK 7"
    expect enter("IMPOSE storm bay covr") == "OK 8"
    expect enter("CLOSE spit ALL harvest stopped") == "OK 9"
    expect enter("ADD reef cove") == "OK 10"
    expect enter("CLOSE cove , ,") == "OK 11"
    expect news_for("feed") == [
      "UPDATE 7 bay CLOSED storm (cove outfall leak)",
      "UPDATE 8 bay CLOSED storm (covr)",
      "UPDATE 9 spit CLOSED ALL harvest stopped",
      "UPDATE 10 reef CLOSED cove",
      "UPDATE 11 cove CLOSED , ,",
    ]
  })
}

table Word    | text: Str | is_area: Bool {
  bay         | "bay"     | true
  cove        | "cove"    | true
  closed_area | "reef"    | true
  every_area  | "ALL"     | true
  lower_case  | "all"     | false
  capital     | "Cove"    | false
  longer      | "cove."   | false
  shorter     | "cov"     | false
}

table Gap | text: Str {
  space   | " "
  comma   | ","
  both    | ", "
  several | "  ,,"
}

type Words = List<(Gap, Word)> where it.size <= 4

test "a closure is refused exactly when its reason could be more of its areas" (
  words: Words,
  last_gap: Gap?,
) {
  with_open_areas(() => {
    expect enter("ADD reef") == "OK 7"
    reason = words.map(((gap, word)) => "{gap.text}{word.text}").join("") + (last_gap?.text else "")
    for start in ["CLOSE bay", "IMPOSE rain bay", "IMPOSE oil bay,spit", "IMPOSE storm ALL"] {
      listed = enter("LIST")
      _ = news_for("feed")
      reply = enter("{start} {reason}")
      if words.first() is some((_, first)) and words.all(((_, word)) => word.is_area) {
        expect reply == "ERR reason_is_area {first.text}"
        expect enter("LIST") == listed and news_for("feed") == []
      } else {
        expect reply.starts_with("OK") and news_for("feed")[0].contains(reason.trim())
      }
    }
  })
}
