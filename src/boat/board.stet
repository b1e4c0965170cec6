// The board that the crew reads.
import unix
import /share/areas { Name, has_no_line_break }
import /share/wire { Millis }
import ./view { Sign, View }

const clear_terminal = "\u{1b}[H\u{1b}[J"
const to_alternate_screen = "\u{1b}[?1049h"
const to_normal_screen = "\u{1b}[?1049l"

pub type Board {
  chosen: List<Name>,  // If this is empty, the board shows every area.
  is_terminal: Bool,
  shown: Text = "",
  problem: LogLine? = none,  // This is logged again after each redraw that wipes it.
}

pub fn Board.new(take chosen: List<Name>) -> Board {
  Board { chosen, is_terminal: Terminal.is_terminal(:output) }
}

// A terminal's normal screen keeps what scrolls off it, where an old board would go on saying OPEN.
// So boards are drawn on its alternate screen, which keeps nothing.
pub fn Board.put_up(self) {
  if @is_terminal { Stdout.write(to_alternate_screen) }
}

pub fn Board.take_down(self) {
  if @is_terminal { Stdout.write(to_normal_screen) }
}

// A pipe gets a new board at each change. A terminal's is redrawn every time, so that its clock
// shows the crew if the program has frozen.
pub fn Board.show(edit self, view: View, now: Millis) {
  // It prints this view's board and the time, unless that's the board that it printed last.
  claim @shown == render(view, @chosen, now) and @chosen == old @chosen
  claim render returned _
  claim Console.print called or @shown == old @shown
  claim before Console.print(printed) {
    last render returned text
      and any Clock.now returned date {
        printed == (if old @is_terminal { clear_terminal } else { "" }) + text + time_words(date)
      }
  }

  text = render(view, @chosen, now)
  if text == @shown and not @is_terminal { return }

  start = if @is_terminal { clear_terminal } else { "" }
  Console.print("{start}{text}{time_words(Clock.now())}")
  @shown = text
  if view.trouble is not :disconnected { @problem = none }
  if @problem is some(problem) { Log.line(problem) }
}

// Logs why there's no feed. On a terminal, that stays below the board until there is one.
pub fn Board.report(edit self, take problem: LogLine) {
  Log.line(problem)
  if @is_terminal and Terminal.is_terminal(:error) { @problem = problem }
}

// This leaves out the fraction of a second.
fn time_words(date: Moment) -> Text { "  {"{date}".cut('.').0}Z\n" }

// No line of it begins with OPEN, except that of an area which the view calls open.
pub spec fn opens_only(text: [u8], view: View, now: Millis) -> Bool {
  every line in text.parts('\n') {
    if line.starts_with("OPEN") {
      any area: Name { line == "OPEN     " + area and view.sign(area, now) is :open }
    }
  }
}

// The heading comes last, so that it stays in sight when the areas don't all fit.
pub fn render(view: View, chosen: [Name], now: Millis) -> Text {
  claim opens_only(result, view, now)

  // Each area that it should show has its line.
  claim every area: Name {
    if chosen.has(area) or (chosen.is_empty() and view.areas.has(area)) {
      result.bytes.parts('\n').has(row_words(area, view.sign(area, now)))
    }
  }

  areas = if chosen.is_empty() { view.areas.keys().sorted() } else { copy chosen }
  var text = ""
  for done, area in areas {
    invariant text == rows_text(view, areas[..done], now)

    text.add(row(area, view.sign(area, now)))
  }

  heading = "-- {condition(view, now)} --"
  proof rows_are_lines(view, areas, now, heading)
  text + heading
}

fn row(area: Name, sign: Sign) -> Text {
  claim result == row_words(area, sign) + "\n"

  match sign {
    :open => "OPEN     {area}\n"
    :closed(reason) if reason.is_empty() => "CLOSED   {area}\n"
    :closed(reason) => "CLOSED   {area}: {reason}\n"
    :unknown => "UNKNOWN  {area}\n"
  }
}

fn condition(view: View, now: Millis) -> Text {
  claim not result.has('\n')
  claim result.starts_with("current") == view.is_live(now)

  match view.trouble {
    some(:gap) => "NOT CURRENT: an update was missed"
    some(:silence) => "NOT CURRENT: no recent heartbeat"
    some(:disconnected) => "NOT CURRENT: not connected"
    none if view.is_live(now) => "current, at update {view.number}"
    none => "NOT CURRENT: waiting for a heartbeat"
  }
}

pub spec fn row_words(area: Name, sign: Sign) -> [u8] {
  match sign {
    :open => "OPEN     " + area
    :closed(reason) => "CLOSED   " + area + if reason.size == 0 { "" } else { ": " + reason }
    :unknown => "UNKNOWN  " + area
  }
}

spec fn rows_text(view: View, areas: [Name], now: Millis) -> [u8] {
  areas.flat_map(area => row_words(area, view.sign(area, now)) + "\n")
}

// No name or reason can start a line of its own.
proof fn rows_are_lines(view: View, names: [Name], now: Millis, rest: [u8]) {
  claim (rows_text(view, names, now) + rest).parts('\n')
    == names.map(area => row_words(area, view.sign(area, now))) + rest.parts('\n')

  if names.size > 0 {
    sign = view.sign(names[0], now)
    if sign is :closed(reason) { has_no_line_break(reason) }
    rows_are_lines(view, names[1..], now, rest)
    parts_join(row_words(names[0], sign), '\n', rows_text(view, names[1..], now) + rest)
  }
}
