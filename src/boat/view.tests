import /share/areas { Notice }

// At time 0, after notice 7, samish is open and drayton is closed.
fn from_snapshot(now: Millis = 0) -> View {
  var areas = Map<Name, Status>()
  areas["drayton"] = :closed("spill")
  areas["samish"] = :open
  View(Snapshot { number: 7, areas }, now)
}

fn live() -> View {
  var view = from_snapshot()
  view.receive(:heartbeat(7, 0), 0)
  view
}

fn reopen_drayton(number: Number) -> Message {
  :update(number, Notice { area: "drayton", status: :open })
}

test "a snapshot shows nothing as open until a heartbeat follows it" {
  expect from_snapshot().sign("samish", 0) == :unknown
  expect from_snapshot().sign("drayton", 0) == :closed("spill")
  expect live().sign("samish", 0) == :open
  expect live().sign("willapa", 0) == :unknown
}

test "updates close, reopen and add areas" {
  var view = live()
  view.receive(reopen_drayton(8), 1)
  view.receive(:update(9, Notice { area: "samish", status: :closed("algae") }), 2)
  view.receive(:update(10, Notice { area: "willapa", status: :closed("") }), 3)
  expect view.sign("drayton", 3) == :open
  expect view.sign("samish", 3) == :closed("algae") and view.sign("willapa", 3) == :closed("")
}

test "after a gap, what was open stays unknown, even if the missing update turns up" {
  var view = live()
  view.receive(each(reopen_drayton(9), reopen_drayton(7), :heartbeat(8, 1), :heartbeat(6, 1)), 1)
  view.receive(reopen_drayton(8), 2)
  view.receive(:heartbeat(each(7, 8, 9), 3), 3)
  expect view.trouble == :gap
  expect view.sign("samish", 3) == :unknown and view.sign("drayton", 3) == :closed("spill")
}

test "a silence begins twenty seconds after the last heartbeat, whatever updates arrive" {
  var view = live()
  view.receive(:heartbeat(7, 5_000), 5_100)
  view.receive(reopen_drayton(8), 24_000)
  expect view.sign("samish", 24_999) == :open and view.sign("samish", 25_000) == :unknown
}

test "a heartbeat doesn't end a silence" {
  var view = each(live(), from_snapshot())
  view.receive(:heartbeat(7, 20_000), 20_000)
  expect view.trouble == :silence and view.sign("samish", 20_000) == :unknown
}

test "heartbeats that keep coming, later and later, run out" {
  var view = live()
  view.receive(:heartbeat(7, 5_000), 15_000)
  view.receive(:heartbeat(7, 10_000), 24_000)
  expect view.sign("samish", 29_999) == :open and view.sign("samish", 30_000) == :unknown
}

test "after a slow snapshot, old heartbeats count for nothing, and a recent one counts" {
  var view = from_snapshot(60_000)
  view.receive(:heartbeat(7, 0), 60_000)
  view.receive(:heartbeat(7, 40_000), 60_000)
  expect not view.has_heartbeat and view.sign("samish", 60_000) == :unknown
  view.receive(:heartbeat(7, 60_000), 61_000)
  expect view.sign("samish", 61_000) == :open
}

test "a server's fast clock buys no extra time" {
  var view = live()
  view.receive(:heartbeat(7, 900_000), 5_000)
  view.receive(:heartbeat(7, 905_000), 24_000)
  expect view.sign("samish", 29_999) == :open and view.sign("samish", 30_000) == :unknown
}

test "a lost connection makes open areas unknown at once" {
  var view = live()
  view.disconnect()
  expect view.sign("samish", 0) == :unknown and view.sign("drayton", 0) == :closed("spill")
}
