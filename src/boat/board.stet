// The board that the crew reads.
import unix
import /share/areas { Name, has_no_line_break }
import /share/wire { Millis }
import ./output { Output }
import ./pages { Page, Screen }
import ./view { Sign, View }

const clear_terminal = "\u{1b}[H\u{1b}[J"
const to_alternate_screen = "\u{1b}[?1049h"
const to_normal_screen = "\u{1b}[?1049l"
const max_heading_size = 66  // This includes the time.

pub type Board {
  chosen: List<Name>,  // If this is empty, the board shows every area.
  output: Output,
  started: MonotonicTime,
  shown: Text = "",         // This is empty if there's no telling what the crew sees.
  is_behind: Bool = false,  // The latest board hasn't been written.
  is_on_alternate_screen: Bool = false,
  problem: LogLine? = none,  // This is logged again after each redraw that wipes it.
}

pub fn Board.new(take chosen: List<Name>) -> Board {
  Board { chosen, output: Output.new(), started: Clock.monotonic() }
}

// A terminal's normal screen keeps what scrolls off it, where an old board would go on saying OPEN.
// So boards are drawn on its alternate screen, which keeps nothing.
fn Board.start(self) -> Text {
  if not @output.is_terminal { return "" }
  if @is_on_alternate_screen { clear_terminal } else { to_alternate_screen + clear_terminal }
}

pub fn Board.say_stopped(edit self) { @output.say_stopped() }

// Returns false if the crew may be left with a board that has something open.
pub fn Board.take_down(edit self) -> Bool {
  if @output.is_terminal { return @output.write(to_normal_screen) is :written }
  not @is_behind
}

// A pipe gets a new board at each change. A terminal's is redrawn every time, so that its clock
// shows the crew if the program has frozen.
pub fn Board.show(edit self, view: View, now: Millis) {
  // It prints this view's board and the time, unless that's the board that it printed last.
  claim @chosen == old @chosen
  claim last Board.page returned page
    and (Output.write called or old @shown == render(view, page.areas, now))
    and (old @output.is_terminal or page.areas == listed(view, @chosen))
  claim before Output.write(_, printed) {
    last Board.page returned page
      and any Clock.now returned date {
        printed
          == (old self).start()
            + render(view, page.areas, now)
            + time_words(date)
            + page.label()
            + "\n"
      }
  }

  // A board doesn't count as shown unless the system says that all of it was written.
  claim not (last Output.write returned :written)
    or (last Board.page returned page and @shown == render(view, page.areas, now))
  claim last Output.write returned :written
    or @shown == if last Output.write returned :spoiled { "" } else { old @shown }

  page = @page(view, now)
  text = render(view, page.areas, now)
  @is_behind = text != @shown
  if not @is_behind and not @output.is_terminal { return }

  outcome = @output.write("{@start()}{text}{time_words(Clock.now())}{page.label()}\n")
  if outcome is :spoiled { @shown = "" }
  if outcome is not :written { return }

  @shown = text
  @is_behind = false
  @is_on_alternate_screen = @output.is_terminal
  if view.trouble is not :disconnected { @problem = none }
  if @problem is some(problem) { Log.line(problem) }
}

// Returns the areas to draw now. A pipe gets them all.
fn Board.page(self, view: View, now: Millis) -> Page {
  areas = listed(view, @chosen)
  if not @output.is_terminal { return Page { areas } }

  // Below the areas come the heading, the page's label, any problem and the cursor.
  screen = Screen.measure()
  problem_size = @problem.map(problem => "{problem}".size) else 0
  room = screen.rows - screen.height_of(max_heading_size) - screen.height_of(problem_size) - 2
  pages.page_at(
    Clock.monotonic() - @started,
    areas,
    room,
    area => screen.height_of(row(area, view.sign(area, now)).size - 1),
  )
}

fn listed(view: View, chosen: [Name]) -> List<Name> {
  claim every area: Name {
    result.has(area) == if chosen.is_empty() { view.areas.has(area) } else { chosen.has(area) }
  }

  if chosen.is_empty() { view.areas.keys().sorted() } else { copy chosen }
}

// Logs why there's no feed. On a terminal, that stays below the board until there is one.
pub fn Board.report(edit self, take problem: LogLine) {
  Log.line(problem)
  if @output.is_terminal and Terminal.is_terminal(:error) { @problem = problem }
}

// This leaves out the fraction of a second.
fn time_words(date: Moment) -> Text { "  {"{date}".cut('.').0}Z\n" }

// No line of it begins with OPEN, except that of an area which the view calls open.
pub spec fn opens_only(text: [u8], view: View, now: Millis) -> Bool {
  every line in text.parts('\n') {
    if line.starts_with("OPEN") {
      any area: Name { line == "OPEN     " + area and view.sign(area, now) is :open }
    }
  }
}

// The heading comes last, so that it stays in sight even on a terminal that's too small for a line.
pub fn render(view: View, areas: [Name], now: Millis) -> Text {
  claim opens_only(result, view, now)

  // Each area has its line.
  claim every area: Name {
    if areas.has(area) {
      result.bytes.parts('\n').has(row_words(area, view.sign(area, now)))
    }
  }

  var text = ""
  for done, area in areas {
    invariant text == rows_text(view, areas[..done], now)

    text.add(row(area, view.sign(area, now)))
  }

  heading = "-- {condition(view, now)} --"
  proof rows_are_lines(view, areas, now, heading)
  text + heading
}

fn row(area: Name, sign: Sign) -> Text {
  claim result == row_words(area, sign) + "\n"

  match sign {
    :open => "OPEN     {area}\n"
    :closed(reason) if reason.is_empty() => "CLOSED   {area}\n"
    :closed(reason) => "CLOSED   {area}: {reason}\n"
    :unknown => "UNKNOWN  {area}\n"
  }
}

fn condition(view: View, now: Millis) -> Text {
  claim not result.has('\n')
  claim result.starts_with("current") == view.is_live(now)

  match view.trouble {
    some(:gap) => "NOT CURRENT: an update was missed"
    some(:silence) => "NOT CURRENT: no recent heartbeat"
    some(:disconnected) => "NOT CURRENT: not connected"
    none if view.is_live(now) => "current, at update {view.number}"
    none => "NOT CURRENT: waiting for a heartbeat"
  }
}

pub spec fn row_words(area: Name, sign: Sign) -> [u8] {
  match sign {
    :open => "OPEN     " + area
    :closed(reason) => "CLOSED   " + area + if reason.size == 0 { "" } else { ": " + reason }
    :unknown => "UNKNOWN  " + area
  }
}

spec fn rows_text(view: View, areas: [Name], now: Millis) -> [u8] {
  areas.flat_map(area => row_words(area, view.sign(area, now)) + "\n")
}

// No name or reason can start a line of its own.
proof fn rows_are_lines(view: View, names: [Name], now: Millis, rest: [u8]) {
  claim (rows_text(view, names, now) + rest).parts('\n')
    == names.map(area => row_words(area, view.sign(area, now))) + rest.parts('\n')

  if names.size > 0 {
    sign = view.sign(names[0], now)
    if sign is :closed(reason) { has_no_line_break(reason) }
    rows_are_lines(view, names[1..], now, rest)
    parts_join(row_words(names[0], sign), '\n', rows_text(view, names[1..], now) + rest)
  }
}
