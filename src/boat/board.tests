// What the crew can see on a terminal, which an emulator works out from the real boat's output.
import extra/tui { Pane }
import server/scenarios { HostProcess, listen_at, start_command, wait, write_bytes }
import /share/areas { Notice, Status }
import /share/wire { Message, Snapshot }
import ./main

with scenarios

// A boat on a terminal, and the feed that the test sends it.
type Wheelhouse {
  boat: HostProcess,
  began: MonotonicTime,
  pane: Pane = Pane.new(80, 24, 10_000),
  bytes_seen: Size = 0,
  number: Size = 0,
}

fn name_of(index: Int) -> Name { Name("area-{index.zero_pad(2)}") }

fn with_terminal(statuses: [Status], scene: fn(edit Wheelhouse)) {
  scenarios.run(main.main, autostart: false, () => {
    listen_at("feed", 9000)
    began = Clock.monotonic()
    var house = Wheelhouse {
      boat: start_command("--server 127.0.0.1:9000", has_terminal: true),
      began,
    }

    wait(100ms)

    var areas = Map<Name, Status>()
    for index, status in statuses { areas[name_of(index)] = status }
    send(Snapshot { number: 0, areas }.lines())
    house.pass(1)
    scene(edit house)
  })
}

// This takes a tenth of a second.
fn send(text: Str) { expect not write_bytes("feed", text, 100ms).is_closed() }

fn Wheelhouse.announce(edit self, index: Int, status: Status) {
  @number += 1
  send(Message.update(@number, Notice { area: name_of(index), status }).line())
}

// Lets some seconds go by, each with a heartbeat.
fn Wheelhouse.pass(edit self, seconds: Int) {
  for _ in 0..seconds {
    send("HEARTBEAT {@number} {(Clock.monotonic() - @began).ms()}\n")
    wait(900ms)
  }

  output = @boat.terminal_output()
  _ = @pane.push(output.bytes[@bytes_seen..])
  @bytes_seen = output.size
}

// Returns the lines from that row to the bottom of the screen. Row 0 is the oldest to scroll off.
fn Wheelhouse.lines_from(self, first: Size) -> List<Text> {
  var text = ""
  for number in first..@pane.lines_scrolled + @pane.rows {
    for run in @pane.row(number) { text.add(run.text) }
  }

  text.lines().map(line => "{line}")
}

test "scrolling back doesn't find a closed area shown as open" {
  with_terminal(List.filled(40, Status.open), house => {
    house.announce(0, :closed("algae"))
    house.pass(30)
    expect house.lines_from(0).any(line => line.starts_with("-- current, at update 1 --"))
    expect not house.lines_from(0).has("OPEN     area-00")
  })
}
