import tasks
import server/scenarios {
  checkpoint, connect_to, power_loss, set_disk_fault, start, wait, write_bytes,
}
import ./scenes { enter, receive, send, set_up_areas, sign_in, token_of, with_server }

with scenarios

const anns_token: Text = token_of("ann")

test "each notice gets the next number, and is logged with its official's name" {
  with_server(() => {
    since = checkpoint()
    sign_in("ann")
    expect enter("ADD samish") == "OK 1"
    expect enter("REOPEN samish") == "OK 2"
    expect enter("CLOSE samish heavy rain") == "OK 3"
    expect since.log_lines().any(line => line.contains("notice 3 by") and line.contains("ann"))
    expect not since.was_logged(anns_token)
  })
}

test "a refused command is told why, and takes no number" {
  with_server(() => {
    sign_in("ann")
    expect enter("ADD samish") == "OK 1"
    expect enter("ADD samish") == "ERR area_exists"
    expect enter("CLOSE samsih algae") == "ERR no_such_area"
    expect enter("REOPEN samsih") == "ERR no_such_area"
    for name in ["Samish", "a/b", "x".repeat(65)] { expect enter("ADD {name}") == "ERR bad_name" }
    for reason in ["a\rb", "a\tb", "\u{1b}[2J", "\u{9b}2J", "x".repeat(201)] {
      expect enter("CLOSE samish {reason}") == "ERR bad_reason"
    }

    expect enter("ADD {"x".repeat(64)} {"é".repeat(100)}") == "OK 2"
  })
}

test "a line that isn't a command ends the connection" {
  with_server(() => {
    sign_in("ann")
    line = each("", "CLOSE", "OPEN samish", "REOPEN samish bay")
    reply = write_bytes("ann", "{line}\nADD samish\n", 1s)
    expect reply.bytes() == "ERR bad_command\n" and reply.is_closed()

    sign_in("bo")
    expect enter("ADD samish", "bo") == "OK 1"
  })
}

test "only an official can enter a notice" {
  with_server(() => {
    connect_to("stranger", 7001)
    greeting = each("", "TOKEN \n", "TOKEN ann\n", "TOKEN {anns_token}x\n", "{anns_token}\n")
    reply = write_bytes("stranger", "{greeting}ADD samish\nADD samish\n", 1s)
    expect reply.bytes() == "ERR denied\n" and reply.is_closed()

    sign_in("ann")
    expect enter("ADD samish") == "OK 1"
  })
}

test "only an official can list the closures" {
  with_server(() => {
    set_up_areas()
    connect_to("stranger", 7001)
    expect send("stranger", "LIST\nLIST\n") == "ERR denied\n"
  })
}

test "a notice is logged under the name whose token was used" {
  with_server(() => {
    sign_in("ann")
    sign_in("dee")
    since = checkpoint()
    expect enter("ADD samish", "dee") == "OK 1"
    expect since.was_logged("dee") and not since.was_logged("ann")
  })
}

test "no token turns up in a reply, the feed, the log or the data, even if it's mistyped" {
  with_server(() => {
    since = checkpoint()
    set_up_areas()
    connect_to("stranger", 7001)
    heard = [
      send(
        "stranger",
        each("TOKEN {anns_token}x\n", "TOKEN {anns_token[..19]}\n", "TOKN {anns_token}\n"),
      ),
      receive("boat"),
      enter("TOKEN {anns_token}"),
    ]
    for secret in [anns_token[..19], token_of("dee")] {
      expect heard.all(text => not text.contains(secret)) and not since.was_logged(secret)
      expect scenarios.count_files_containing(secret) == 0
    }
  })
}

test "officials who act at once get different numbers, and only one adds an area" {
  with_server(() => {
    officials = ["ann", "bo", "cy"]
    for official in officials { sign_in(official) }
    simulate(only: [], () => {
      added = tasks.map(officials, official => enter("ADD samish", official))
      expect added.sorted() == ["ERR area_exists", "ERR area_exists", "OK 1"]
      closed = tasks.map(officials, official => enter("CLOSE samish", official))
      expect closed.sorted() == ["OK 2", "OK 3", "OK 4"]
    })
  })
}

test "the desk has 64 places, and an official who's idle for 15 minutes gives one up" {
  with_server(() => {
    for i in 0..64 { sign_in("ann", connection: "official-{i}") }
    connect_to("late", 7001)
    reply = write_bytes("late", "TOKEN {anns_token}\n", 10s)
    expect reply.bytes() == "ERR busy\n" and reply.is_closed()

    wait(14m)
    expect enter("ADD samish", "official-0") == "OK 1"
    wait(1m)
    expect write_bytes("official-1", "", 1s).is_closed()
    expect enter("REOPEN samish", "official-0") == "OK 2"
    sign_in("ann", connection: "later")
  })
}

test "numbers carry on after a power cut" {
  with_server(() => {
    sign_in("ann")
    expect enter("ADD samish") == "OK 1"
    power_loss()
    start([])
    sign_in("bo")
    expect enter("REOPEN samish", "bo") == "OK 2"
  })
}

test "a notice that can't be saved isn't confirmed" {
  with_server(() => {
    sign_in("ann")
    set_disk_fault(:full)
    expect enter("ADD samish") == "ERR not_saved"
    set_disk_fault(:ok)
    expect enter("ADD samish") == "OK 1"
  })
}
