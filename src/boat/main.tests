// These tests play a server that misbehaves. Those in ../main.tests use the real one.
import server/scenarios { HostProcess, listen_at, start_command, wait, write_bytes }

with scenarios

const snapshot = "SNAPSHOT 7 2\nAREA samish OPEN\nAREA drayton CLOSED spill\n"
const current = "CLOSED   drayton: spill\nOPEN     samish\n-- current, at update 7 --"
const doubtful = "CLOSED   drayton: spill\nUNKNOWN  samish\n-- NOT CURRENT: "

// Returns whether the boat has hung up.
fn serve(text: Str) -> Bool { write_bytes("feed", text, 100ms).is_closed() }

fn hang_up() { listen_at("feed", 9000) }  // This takes the next connection too.

// Returns the latest board, without its time.
fn board(boat: HostProcess) -> Text {
  output = boat.stdout()
  latest = output.trim_end().split_text("\n\n").last() else ""
  "{latest.cut_last(' ').0.trim_end()}"
}

fn with_live_boat(scene: fn(HostProcess)) {
  scenarios.run(main, autostart: false, () => {
    listen_at("feed", 9000)
    boat = start_command("--server 127.0.0.1:9000")
    wait(100ms)
    expect not serve("{snapshot}HEARTBEAT 7 0\n") and board(boat) == current
    scene(boat)
  })
}

fn expect_recovery(boat: HostProcess) {
  hang_up()
  wait(1s)
  expect not serve(snapshot) and board(boat) == "{doubtful}waiting for a heartbeat --"
  expect not serve("HEARTBEAT 7 1000\n") and board(boat) == current
}

test "an update is shown once its whole line has arrived" {
  with_live_boat(boat => {
    expect not serve("UPDATE 8 drayton OPEN")
    wait(3s)
    expect board(boat) == current
    expect not serve("\nUPDATE 9 samish CLOSED algae\n")
    expect board(boat) == "OPEN     drayton\nCLOSED   samish: algae\n-- current, at update 9 --"
  })
}

test "after a gap, what was open is unknown until a fresh snapshot" {
  with_live_boat(boat => {
    expect serve(each("UPDATE 9 drayton OPEN\nHEARTBEAT 9 0\n", "HEARTBEAT 8 0\n"))
    expect board(boat) == "{doubtful}an update was missed --"
    expect_recovery(boat)
  })
}

test "after a silence, what was open is unknown until a fresh snapshot" {
  with_live_boat(boat => {
    wait(19.5s)
    expect board(boat) == current
    wait(300ms)
    expect board(boat) == "{doubtful}no recent heartbeat --"
    expect_recovery(boat)
  })
}

test "heartbeats that fall further and further behind don't keep an area open" {
  with_live_boat(boat => {
    for second in 1..=4 {
      wait(5s)
      expect not serve("HEARTBEAT 7 {second * 1000}\n") and board(boat) == current
    }

    wait(3.5s)
    expect board(boat) == "{doubtful}no recent heartbeat --"
  })
}

test "a boat that wakes from sleep doesn't trust what it knew, or the heartbeats that were waiting" {
  with_live_boat(boat => {
    scenarios.move_clock(each(1h, -1h))  // As in a sleep, the monotonic clock doesn't move.
    expect serve("HEARTBEAT 7 5000\n")
    expect board(boat) == "{doubtful}not connected --"
    expect_recovery(boat)
  })
}

test "a garbled line ends the connection" {
  with_live_boat(boat => {
    expect serve(each("UPDATE 8 samish CLOSD\nHEARTBEAT 7 0\n", "x".repeat(513), snapshot))
    expect board(boat) == "{doubtful}not connected --"
    expect_recovery(boat)
  })
}

test "a snapshot that's cut short or names an area twice opens nothing" {
  with_live_boat(boat => {
    hang_up()
    wait(1s)
    rest = each("", "AREA drayton OPEN\n")
    expect serve("SNAPSHOT 8 2\nAREA drayton OPEN\n{rest}HEARTBEAT 8 0\n")
    expect board(boat) == "{doubtful}not connected --"
  })
}

// Hangs up on each of the boat's next tries, and returns how long it paused before each.
fn pauses_between_tries(count: Size) -> List<Duration> {
  List.filled_by(count, _ => {
    hang_up()
    began = Clock.monotonic()
    expect write_bytes("feed", "nonsense\n", 1m).is_closed()
    Clock.monotonic() - began
  })
}

test "a boat tries again within half a second at first, and never pauses for over ten" {
  with_live_boat(boat => {
    pauses = pauses_between_tries(40)
    expect pauses[0] <= 500ms and pauses.all(pause => pause <= 10s)
    expect pauses[5..].all(pause => pause >= 5s)  // Nor does it pester a server that's in trouble.

    // Once it has been current, it's quick again.
    hang_up()
    expect not write_bytes("feed", "{snapshot}HEARTBEAT 7 0\n", 11s).is_closed()
    expect board(boat) == current
    expect pauses_between_tries(1)[0] <= 500ms
  })
}

test "a boat that's stopped leaves nothing shown as open" {
  with_live_boat(boat => {
    boat.signal(each(:int, :term, :hup, :quit))
    expect boat.wait_for_exit(1s) == 0
    expect board(boat) == "{doubtful}not connected --"
  })
}

test "a boat that's sent Ctrl-Z leaves nothing shown as open" {
  with_live_boat(boat => {
    boat.signal(:tstp)
    wait(1s)
    expect board(boat) == "{doubtful}not connected --"
  })
}

test "a boat whose reader has gone says that it has stopped, and fails" {
  with_live_boat(boat => {
    boat.close_output()
    if each(true, false) { boat.signal(:int) } else { _ = serve("UPDATE 8 samish CLOSED\n") }
    expect boat.wait_for_exit(1s) == 1
    expect boat.stderr() == "STOPPED: treat no area as open\n"
  })
}

test "a terminal's time ticks while the server refuses it, or sends no snapshot" {
  scenarios.run(main, autostart: false, () => {
    if each(true, false) { listen_at("feed", 9000) }
    boat = start_command("--server 127.0.0.1:9000", has_terminal: true)
    wait(59.5s)
    screen = boat.terminal_output()
    for second in 0..60 { expect screen.contains("T09:00:{second.zero_pad(2)}Z") }
    expect screen.split_text("\u{1b}[J").last() is some(latest) and latest.contains("no feed: ")
  })
}

test "a boat can show just some areas, and one that the feed lacks is unknown" {
  scenarios.run(main, autostart: false, () => {
    listen_at("feed", 9000)
    boat = start_command("--server 127.0.0.1:9000 willapa samish")
    wait(100ms)
    expect board(boat) == "UNKNOWN  willapa\nUNKNOWN  samish\n-- NOT CURRENT: not connected --"
    expect not serve("{snapshot}HEARTBEAT 7 0\n")
    expect board(boat) == "UNKNOWN  willapa\nOPEN     samish\n-- current, at update 7 --"
  })
}
