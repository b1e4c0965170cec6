// The board that the crew reads.
import unix
import /share/areas { Name, has_no_line_break }
import /share/wire { Millis }
import ./display { Display, Frame, to_normal_screen }
import ./output { Output }
import ./pages { Page, Screen }
import ./view { Sign, View }

const max_heading_size = 66  // This includes the time.

pub type Board {
  chosen: List<Name>,  // If this is empty, the board shows every area.
  output: Output,
  started: MonotonicTime,
  shown: Text = "",         // This is empty if there's no telling what the crew sees.
  is_behind: Bool = false,  // The latest board hasn't been written.
  display: Display,
  problem: LogLine? = none,  // This is drawn below a terminal's board.
}

pub fn Board.new(take chosen: List<Name>) -> Board {
  now = Clock.monotonic()
  Board { chosen, output: Output.new(), started: now, display: Display.new(now) }
}

pub fn Board.say_stopped(edit self) { @output.say_stopped() }

// Returns false if the crew may be left with a board that has something open.
pub fn Board.take_down(edit self) -> Bool {
  if @output.is_terminal { return @output.write(to_normal_screen) is :written }
  not @is_behind
}

// A pipe gets a new board at each change. A terminal's is brought up to date every time, so that
// its clock shows the crew if the program has frozen.
pub fn Board.show(edit self, view: View, now: Millis) {
  // It prints this view's board and the time, unless that's the board that it printed last.
  claim @chosen == old @chosen
  claim last Board.page returned page
    and (Output.write called or old @shown == render(view, page.areas, now))
    and (old @output.is_terminal or page.areas == listed(view, @chosen))
  claim before Output.write(_, sent) {
    if old @output.is_terminal {
      last Frame.new returned frame and last Display.draw(_, frame, _) returned sent
    } else {
      is_board(sent, view, now, "")
    }
  }

  claim before Frame.new(_, _, text) {
    last Board.problem_line returned problem and is_board(text, view, now, problem)
  }

  // A board doesn't count as shown unless the system says that all of it was written.
  claim not (last Output.write returned :written)
    or (last Board.page returned page and @shown == render(view, page.areas, now))
  claim last Output.write returned :written
    or if last Output.write returned :spoiled {
      @shown == "" and @display.drawn is none
    } else {
      @shown == old @shown and @display == old @display
    }

  if view.trouble is not :disconnected { @problem = none }

  terminal = if @output.is_terminal { some(Screen.measure()) } else { none }
  page = @page(view, now, terminal)
  text = render(view, page.areas, now)
  @is_behind = text != @shown
  if not @is_behind and not @output.is_terminal { return }

  var sent = "{text}{time_words(Clock.now())}{page.label()}\n"
  var next_display = copy @display
  if terminal is some(screen) {
    frame = Frame(screen, page.number, sent + @problem_line())
    sent = next_display.draw(frame, Clock.monotonic())
  }

  match @output.write(sent) {
    :written => {
      @shown = text
      @is_behind = false
      @display = next_display
    }
    :spoiled => {
      @shown = ""
      @display.forget()
    }
    :not_begun => {}
  }
}

spec fn is_board(text: [u8], view: View, now: Millis, footer: [u8]) -> Bool {
  last Board.page returned page
    and any Clock.now returned date {
      text == render(view, page.areas, now) + time_words(date) + page.label() + "\n" + footer
    }
}

fn Board.problem_line(self) -> Text { @problem.map(problem => "{problem}\n") else "" }

// Returns the areas to draw now. A pipe gets them all.
fn Board.page(self, view: View, now: Millis, terminal: Screen?) -> Page {
  areas = listed(view, @chosen)
  screen = terminal else return Page { areas }

  // Below the areas come the heading, the page's label, any problem and the cursor.
  problem_size = @problem.map(problem => "{problem}".size) else 0
  room = screen.rows - screen.height_of(max_heading_size) - screen.height_of(problem_size) - 2
  pages.page_at(
    Clock.monotonic() - @started,
    areas,
    room,
    area => screen.height_of(row(area, view.sign(area, now)).size - 1),
  )
}

fn listed(view: View, chosen: [Name]) -> List<Name> {
  claim every area: Name {
    result.has(area) == if chosen.is_empty() { view.areas.has(area) } else { chosen.has(area) }
  }

  if chosen.is_empty() { view.areas.keys().sorted() } else { copy chosen }
}

// Says why there's no feed. On a terminal, that's drawn below the board until there is one.
pub fn Board.report(edit self, take problem: LogLine) {
  if @output.is_terminal and Terminal.is_terminal(:error) {
    @problem = problem
  } else {
    Log.line(problem)
  }
}

// This leaves out the fraction of a second.
fn time_words(date: Moment) -> Text { "  {"{date}".cut('.').0}Z\n" }

// No line of it begins with OPEN, except that of an area which the view calls open.
pub spec fn opens_only(text: [u8], view: View, now: Millis) -> Bool {
  every line in text.parts('\n') {
    if line.starts_with("OPEN") {
      any area: Name { line == "OPEN     " + area and view.sign(area, now) is :open }
    }
  }
}

// The heading comes last, so that it stays in sight even on a terminal that's too small for a line.
pub fn render(view: View, areas: [Name], now: Millis) -> Text {
  claim opens_only(result, view, now)

  // Each area has its line.
  claim every area: Name {
    if areas.has(area) {
      result.bytes.parts('\n').has(row_words(area, view.sign(area, now)))
    }
  }

  var text = ""
  for done, area in areas {
    invariant text == rows_text(view, areas[..done], now)

    text.add(row(area, view.sign(area, now)))
  }

  heading = "-- {condition(view, now)} --"
  proof rows_are_lines(view, areas, now, heading)
  text + heading
}

fn row(area: Name, sign: Sign) -> Text {
  claim result == row_words(area, sign) + "\n"

  match sign {
    :open => "OPEN     {area}\n"
    :closed(reason) if reason.is_empty() => "CLOSED   {area}\n"
    :closed(reason) => "CLOSED   {area}: {reason}\n"
    :unknown => "UNKNOWN  {area}\n"
  }
}

fn condition(view: View, now: Millis) -> Text {
  claim not result.has('\n')
  claim result.starts_with("current") == view.is_live(now)

  match view.trouble {
    some(:gap) => "NOT CURRENT: an update was missed"
    some(:silence) => "NOT CURRENT: no recent heartbeat"
    some(:disconnected) => "NOT CURRENT: not connected"
    none if view.is_live(now) => "current, at update {view.number}"
    none => "NOT CURRENT: waiting for a heartbeat"
  }
}

pub spec fn row_words(area: Name, sign: Sign) -> [u8] {
  match sign {
    :open => "OPEN     " + area
    :closed(reason) => "CLOSED   " + area + if reason.size == 0 { "" } else { ": " + reason }
    :unknown => "UNKNOWN  " + area
  }
}

spec fn rows_text(view: View, areas: [Name], now: Millis) -> [u8] {
  areas.flat_map(area => row_words(area, view.sign(area, now)) + "\n")
}

// No name or reason can start a line of its own.
proof fn rows_are_lines(view: View, names: [Name], now: Millis, rest: [u8]) {
  claim (rows_text(view, names, now) + rest).parts('\n')
    == names.map(area => row_words(area, view.sign(area, now))) + rest.parts('\n')

  if names.size > 0 {
    sign = view.sign(names[0], now)
    if sign is :closed(reason) { has_no_line_break(reason) }
    rows_are_lines(view, names[1..], now, rest)
    parts_join(row_words(names[0], sign), '\n', rows_text(view, names[1..], now) + rest)
  }
}
