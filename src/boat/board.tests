// What the crew can see on a terminal, which an emulator works out from the real boat's output.
import sim
import extra/tui { Pane }
import server/scenarios { HostProcess, listen_at, start_command, wait, write_bytes }
import /share/areas { Notice, Reason, Status }
import /share/wire { Message, Snapshot }
import ./main

with scenarios

// A boat on a terminal, and the feed that the test sends it.
type Wheelhouse {
  boat: HostProcess,
  began: MonotonicTime,
  pane: Pane = Pane.new(80, 24, 10_000),
  bytes_per_second: Size?,  // This is none for a terminal that takes all that it's sent.
  bytes_seen: Size = 0,
  last_look: MonotonicTime,
  number: Size = 0,
}

fn name_of(index: Int) -> Name { Name("area-{index.zero_pad(2)}") }

fn with_terminal(statuses: [Status], bytes_per_second: Size? = none, scene: fn(edit Wheelhouse)) {
  scenarios.run(main.main, autostart: false, () => {
    listen_at("feed", 9000)
    began = Clock.monotonic()
    var house = Wheelhouse {
      boat: start_command("--server 127.0.0.1:9000", has_terminal: true),
      began,
      bytes_per_second,
      last_look: began,
    }

    wait(100ms)

    var areas = Map<Name, Status>()
    for index, status in statuses { areas[name_of(index)] = status }
    send(Snapshot { number: 0, areas }.lines())
    house.pass(1)
    scene(edit house)
  })
}

// This takes a tenth of a second.
fn send(text: Str) { expect not write_bytes("feed", text, 100ms).is_closed() }

fn Wheelhouse.announce(edit self, index: Int, status: Status) { send(@update(index, status)) }

// Returns the feed's next line.
fn Wheelhouse.update(edit self, index: Int, status: Status) -> Text {
  @number += 1
  Message.update(@number, Notice { area: name_of(index), status }).line()
}

// Lets some seconds go by, each with a heartbeat.
fn Wheelhouse.pass(edit self, seconds: Int) {
  for _ in 0..seconds {
    send("HEARTBEAT {@number} {(Clock.monotonic() - @began).ms()}\n")
    @look_after(900ms)
  }
}

fn Wheelhouse.look_after(edit self, pause: Duration) {
  wait(pause)
  output = @boat.terminal_output()
  elapsed = Clock.monotonic() - @last_look
  most = @bytes_per_second.map(rate => rate * elapsed.ms() / 1000) else output.size
  taken = output.bytes[@bytes_seen..].first_items(most)
  _ = @pane.push(taken)
  @bytes_seen += taken.size
  @last_look += elapsed
}

// Returns the lines from that row to the bottom of the screen. Row 0 is the oldest to scroll off.
fn Wheelhouse.lines_from(self, first: Size) -> List<Text> {
  var text = ""
  for number in first..@pane.lines_scrolled + @pane.rows {
    for run in @pane.row(number) { text.add(run.text) }
  }

  text.lines().map(line => "{line}")
}

fn Wheelhouse.screen(self) -> List<Text> { @lines_from(@pane.lines_scrolled) }

test "a terminal's board shows each second, even with no heartbeat" {
  with_terminal([:closed("spill"), :open], house => {
    house.look_after(500ms)  // This is halfway between two ticks.
    for second in 1..=18 {
      heading = "-- current, at update 0 --  2027-03-01T09:00:{second.zero_pad(2)}Z"
      lines = house.screen().filter(line => not line.is_empty())
      expect lines == ["CLOSED   area-00: spill", "OPEN     area-01", heading]
      house.look_after(1s)
    }
  })
}

test "scrolling back doesn't find a closed area shown as open" {
  with_terminal(List.filled(40, Status.open), house => {
    house.announce(0, :closed("algae"))
    house.pass(30)
    expect house.lines_from(0).any(line => line.starts_with("-- current, at update 1 --"))
    expect not house.lines_from(0).has("OPEN     area-00")
  })
}

test "a boat that's stopped gives the terminal back as it was" {
  with_terminal([:open], house => {
    house.boat.signal(:int)
    house.look_after(1s)
    expect house.lines_from(0).all(line => line.is_empty())
  })
}

type Columns = Int where 20 <= it <= 120
type Rows = Int where 2 <= it <= 50
type AreaCount = Int where 1 <= it <= 60

fn Wheelhouse.resize(edit self, columns: Columns, rows: Rows) {
  @pane.resize(columns, rows)
  @boat.resize(columns, rows)
}

type Step = close(u8) | reopen(u8) | resize(Columns, Rows) | lose_feed | stop
type Steps = List<Step> where it.size <= 8

test "no line in a terminal or its scrollback says OPEN for an area that isn't" (
  count: AreaCount,
  steps: Steps,
) {
  with_terminal(List.filled(count, Status.open), house => {
    var is_open = List.filled(count, true)
    for step in steps + [:stop] {
      match step {
        :close(pick) | :reopen(pick) => {
          index = Int(pick) % count
          is_open[index] = step is :reopen(..)
          house.announce(index, if is_open[index] { :open } else { :closed("algae") })
        }
        :resize(columns, rows) => house.resize(columns, rows)
        :lose_feed => wait(21s)
        :stop => house.boat.signal(:int)
      }

      has_feed = step is not :lose_feed | :stop
      if has_feed { house.pass(2) } else { house.look_after(1s) }
      fair_lines = List.filled_by(count, i => if is_open[i] { "OPEN     {name_of(i)}" } else { "" })
      for line in house.lines_from(0) {
        if line.starts_with("OPEN") { expect has_feed and fair_lines.has(line) }
      }

      if not has_feed { return }
    }
  })
}

test "the closure of the first of forty areas comes into sight" {
  with_terminal(List.filled(40, Status.open), house => {
    house.announce(0, :closed("algae"))
    var was_seen = false
    for _ in 0..15 {
      house.pass(1)
      was_seen = was_seen or house.screen().has("CLOSED   area-00: algae")
    }

    expect was_seen
  })
}

type Letters = Int where 0 <= it <= 110
type WideCharacters = Int where 0 <= it <= 30  // Each takes two columns.
type Sample = open | closed(Letters, WideCharacters)
type Samples = List<Sample> where it.size <= 40

fn Sample.status(self) -> Status {
  :closed(letters, wide) = self else return :open
  :closed(Reason("x".repeat(letters) + "貝".repeat(wide)))
}

fn line_for(area: Name, status: Status, has_feed: Bool) -> Text {
  :closed(reason) = status else return "{if has_feed { "OPEN   " } else { "UNKNOWN" }}  {area}"
  "CLOSED   {area}{if reason.is_empty() { "" } else { ": " }}{reason}"
}

// These are the smallest that have room for the longest line, as well as the heading and a problem.
type RoomyColumns = Columns where it >= 40
type RoomyRows = Rows where it >= 14

test "every area's whole line comes into sight, and the heading never leaves it" (
  samples: Samples,
  columns: RoomyColumns,
  rows: RoomyRows,
  has_feed: Bool,
) {
  statuses = samples.map(sample => sample.status())
  var unseen = List.filled_by(samples.size, i => line_for(name_of(i), statuses[i], has_feed))
  with_terminal(statuses, house => {
    house.resize(columns, rows)
    if not has_feed { scenarios.close("feed") }

    // That's long enough for each area to have five seconds to itself.
    for _ in 0..=5 * samples.size {
      if has_feed { house.pass(1) } else { house.look_after(1s) }
      screen = house.screen()
      expect screen.any(line => line.starts_with(if has_feed { "-- current" } else { "-- NOT" }))
      unseen.retain(line => not screen.has(line))
      if unseen.is_empty() { break }
    }

    expect unseen == []
  })
}

test "pages say how many there are, and turn every five seconds" {
  with_terminal(List.filled(22, Status.open), house => {
    for label in ["page 1 of 2", "page 2 of 2", "page 1 of 2"] {
      expect house.screen().has(label)
      house.pass(5)
    }

    house.resize(80, 25)
    house.pass(1)
    expect house.screen().count(line => line.starts_with("OPEN")) == 22
    expect not house.screen().any(line => line.starts_with("page"))
  })
}

const rained_on = Status.closed("heavy rain upstream")

test "a closure shows within ten seconds on a terminal that takes 240 bytes a second" {
  with_terminal(List.filled(3, Status.open) + List.filled(17, rained_on), 240, house => {
    house.pass(each(60, 600))
    house.announce(0, :closed("algae"))
    house.pass(9)
    screen = house.screen()
    expect screen[..3] == ["CLOSED   area-00: algae", "OPEN     area-01", "OPEN     area-02"]
    for index in 3..20 {
      expect screen[index] == "CLOSED   {name_of(index)}: heavy rain upstream"
    }

    expect not screen.has("OPEN     area-00")
  })
}

test "a closure shows within ten seconds on a slow terminal after a minute of updates" {
  with_terminal(List.filled(3, Status.open) + List.filled(17, rained_on), 240, house => {
    for second in 0..60 {
      house.announce(19, if second % 2 == 0 { :open } else { rained_on })
      house.pass(1)
    }

    house.announce(0, :closed("algae"))
    house.pass(9)
    expect house.screen()[0] == "CLOSED   area-00: algae"
  })
}

type Event = toggle(u8) | toggle_all | quiet_minute
type Events = List<Event> where it.size <= 5

// Returns the fewest bytes a second that README.md allows on a terminal of 24 by 80.
fn slowest_allowed(count: AreaCount, line_size: Size) -> Size {
  per_page = 21 / line_size.ceil_div(80)
  page_size = min(count, per_page) * (line_size + 1) + 50
  max(240, page_size / if count <= per_page { 4 } else { 2 })
}

// Lets ten seconds go by, in which the terminal has to take all that it had been sent before.
fn Wheelhouse.expect_to_catch_up(edit self, has_feed: Bool = true) {
  sent = @boat.terminal_output().size
  for _ in 0..10 {
    if has_feed { @pass(1) } else { @look_after(1s) }
  }

  expect @bytes_seen >= sent
}

test "a terminal that's as slow as README.md allows is never ten seconds behind" (
  count: AreaCount,
  letters: Letters,
  events: Events,
) {
  closed = Status.closed(Reason("x".repeat(letters)))
  rate = slowest_allowed(count, "CLOSED   area-00: ".size + letters)
  with_terminal(List.filled(count, closed), rate, house => {
    var is_open = List.filled(count, false)
    for event in events + [:quiet_minute] {
      var updates = ""  // Those of one command are sent together.
      for index in 0..count {
        if event is :toggle_all or (event is :toggle(pick) and Int(pick) % count == index) {
          is_open[index] = not is_open[index]
          updates.add(house.update(index, if is_open[index] { :open } else { closed }))
        }
      }

      if not updates.is_empty() { send(updates) }
      for _ in 0..if event is :quiet_minute { 6 } else { 1 } { house.expect_to_catch_up() }
    }

    scenarios.close("feed")
    for _ in 0..6 { house.expect_to_catch_up(has_feed: false) }
  })
}

type Change = set(u8, Sample) | resize(RoomyColumns, RoomyRows) | wait_for_next_page | outage
type Changes = List<Change> where it.size <= 8

// Checks that the screen has one page of the board, and nothing that's left from an earlier one.
fn Wheelhouse.expect_board(self, areas: Map<Name, Status>, has_feed: Bool = true) {
  expected = areas.keys().sorted().map(area => line_for(area, areas[area], has_feed))
  var lines = @screen().filter(line => not line.is_empty())
  if not has_feed {
    expect lines.pop() is some(problem) and problem.starts_with("no feed: ")
  }

  is_paged = lines.last() is some(label) and label.starts_with("page ")
  if is_paged { _ = lines.pop() }

  heading = lines.pop() else ""
  condition = if has_feed { "current, at update {@number}" } else { "NOT CURRENT: not connected" }
  expect [0s, 1s].any(age => heading == "-- {condition} --  {"{Clock.now() - age}"[..19]}Z")

  first = if is_paged { expected.find(lines[0]) else 0 } else { 0 }
  expect lines == if is_paged { expected[first..].first_items(lines.size) } else { expected[..] }
}

test "after any changes, the screen has just what a fresh one would" (
  samples: Samples,
  changes: Changes,
) {
  sim.set_max_delay(0ms)  // Or a tick may come just after the look that checks its time.
  statuses = samples.map(sample => sample.status())
  with_terminal(statuses, house => {
    var areas = Map<Name, Status>()
    for index, status in statuses { areas[name_of(index)] = status }
    for change in changes {
      match change {
        :set(pick, sample) => {
          // A name past those in the snapshot is added, sometimes between two others.
          index = Int(pick) % (samples.size + 5)
          areas[name_of(index)] = sample.status()
          house.announce(index, sample.status())
        }
        :resize(columns, rows) => house.resize(columns, rows)
        :wait_for_next_page => house.pass(4)
        :outage => {
          scenarios.close("feed")
          house.look_after(3s)
          house.expect_board(areas, has_feed: false)
          listen_at("feed", 9000)
          house.began = Clock.monotonic()
          snapshot = Snapshot { number: house.number, areas }
          expect not write_bytes("feed", snapshot.lines(), 11s).is_closed()
        }
      }

      house.pass(1)
      house.expect_board(areas)
    }
  })
}

type Seconds = Int where 0 <= it <= 12

test "a board that was scrolled or typed over loses a closed area's OPEN, and comes right" (
  enters: Seconds,
  pause: Seconds,
  has_closure: Bool,
) {
  sim.set_max_delay(0ms)
  with_terminal(List.filled(20, Status.open), house => {
    var areas = Map.of(List.filled_by(20, index => name_of(index)), area => (area, Status.open))
    house.pass(pause)
    _ = house.pane.push("hello\r\n".repeat(enters))
    if has_closure {
      areas[name_of(15)] = :closed("algae")
      house.announce(15, :closed("algae"))
      house.pass(10 - min(pause, 9))
      expect not house.screen().has("OPEN     area-15")
    }

    house.pass(35)
    house.expect_board(areas)
  })
}
