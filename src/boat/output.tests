// A write never fails in a scene, and test/output.py can't make a terminal's fail.
import system { FakeDisk, FakeStdout }
import unix { FakeTerminal }
import extra/tui { Pane }
import /share/areas { Name, Status }
import /share/wire { Snapshot }
import ./board { Board }
import ./view { View }

with Stdout, Console = FakeStdout.new(), Terminal = FakeTerminal.new()
with Fs, Disk, FileInfo, FileControl = FakeDisk.new()

fn view_with(bay: Status) -> View {
  areas = Map.of_pairs([(Name("bay"), bay), (Name("cove"), Status.open)])
  var view = View(Snapshot { number: 6, areas }, 0)
  view.receive(:heartbeat(6, 0), 0)
  view
}

test "a terminal has the current board after a failed write, however much of that got through" {
  var board = Board([]), pane = Pane.new(80, 24, 0)
  board.show(view_with(:open), 0)
  _ = pane.push(replace(edit Stdout.out, []))

  closed = view_with(:closed("algae"))
  for _ in 0..2 {
    Stdout.write_unbuffered.answer_next(:failed(:other))
    board.show(closed, 0)
  }

  expect Log.line.calls.map(call => "{call.args.s}") == ["CAN'T DRAW: treat no area as open"]
  _ = pane.push(Stdout.write_unbuffered.calls[1].args.data.first_items(each(0..40)))
  _ = pane.push("CAN'T DRAW: treat no area as open\r\n")

  board.show(closed, 0)
  _ = pane.push(Stdout.out.replace("\n", "\r\n"))
  lines = pane.frame(0).text().trim_end().lines()
  expect lines.size == 3 and lines[..2] == ["CLOSED   bay: algae", "OPEN     cove"]
  expect lines[2].starts_with("-- current, at update 6 --")
}
