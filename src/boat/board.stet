// The board that the crew reads.
import unix
import /share/areas { Name }
import /share/wire { Millis }
import ./display { Display, Frame, to_normal_screen }
import ./output { Output }
import ./pages { Page, Screen }
import ./view { View }
import ./wording { max_heading_size, render, row, time_words }

pub type Board {
  chosen: List<Name>,  // If this is empty, the board shows every area.
  output: Output,
  started: MonotonicTime,
  shown: Text = "",         // This is empty if there's no telling what the crew sees.
  is_behind: Bool = false,  // The latest board hasn't been written.
  display: Display,
  problem: LogLine? = none,  // This is drawn below a terminal's board.
}

pub fn Board.new(take chosen: List<Name>) -> Board {
  now = Clock.monotonic()
  Board { chosen, output: Output.new(), started: now, display: Display.new(now) }
}

pub fn Board.say_stopped(edit self) { @output.say_stopped() }

// Returns false if the crew may be left with a board that has something open.
pub fn Board.take_down(edit self) -> Bool {
  if @output.is_terminal { return @output.write(to_normal_screen) is :written }
  not @is_behind
}

// A pipe gets a new board at each change. A terminal's is brought up to date every time, so that
// its clock shows the crew if the program has frozen.
pub fn Board.show(edit self, view: View, now: Millis) {
  // It prints this view's board and the time, unless that's the board that it printed last.
  claim @chosen == old @chosen
  claim last Board.page returned page
    and (Output.write called or old @shown == render(view, page.areas, now))
    and (old @output.is_terminal or page.areas == listed(view, @chosen))
  claim before Output.write(_, sent) {
    if old @output.is_terminal {
      last Frame.new returned frame and last Display.draw(_, frame, _) returned sent
    } else {
      is_board(sent, view, now, "")
    }
  }

  claim before Frame.new(_, _, text) {
    last Board.problem_line returned problem and is_board(text, view, now, problem)
  }

  // A board doesn't count as shown unless the system says that all of it was written.
  claim not (last Output.write returned :written)
    or (last Board.page returned page and @shown == render(view, page.areas, now))
  claim last Output.write returned :written
    or if last Output.write returned :spoiled {
      @shown == "" and @display.drawn is none
    } else {
      @shown == old @shown and @display == old @display
    }

  if view.trouble is not :disconnected { @problem = none }

  terminal = if @output.is_terminal { some(Screen.measure()) } else { none }
  page = @page(view, now, terminal)
  text = render(view, page.areas, now)
  @is_behind = text != @shown
  if not @is_behind and not @output.is_terminal { return }

  var sent = "{text}{time_words(Clock.now())}{page.label()}\n"
  var next_display = copy @display
  if terminal is some(screen) {
    frame = Frame(screen, page.number, sent + @problem_line())
    sent = next_display.draw(frame, Clock.monotonic())
  }

  match @output.write(sent) {
    :written => {
      @shown = text
      @is_behind = false
      @display = next_display
    }
    :spoiled => {
      @shown = ""
      @display.forget()
    }
    :not_begun => {}
  }
}

spec fn is_board(text: [u8], view: View, now: Millis, footer: [u8]) -> Bool {
  last Board.page returned page
    and any Clock.now returned date {
      text == render(view, page.areas, now) + time_words(date) + page.label() + "\n" + footer
    }
}

fn Board.problem_line(self) -> Text { @problem.map(problem => "{problem}\n") else "" }

// Returns the areas to draw now. A pipe gets them all.
fn Board.page(self, view: View, now: Millis, terminal: Screen?) -> Page {
  areas = listed(view, @chosen)
  screen = terminal else return Page { areas }

  // Below the areas come the heading, the page's label, any problem and the cursor.
  problem_size = @problem.map(problem => "{problem}".size) else 0
  room = screen.rows - screen.height_of(max_heading_size) - screen.height_of(problem_size) - 2
  pages.page_at(
    Clock.monotonic() - @started,
    areas,
    room,
    area => screen.height_of(row(area, view.sign(area, now)).size - 1),
  )
}

fn listed(view: View, chosen: [Name]) -> List<Name> {
  claim every area: Name {
    result.has(area) == if chosen.is_empty() { view.areas.has(area) } else { chosen.has(area) }
  }

  if chosen.is_empty() { view.areas.keys().sorted() } else { copy chosen }
}

// Says why there's no feed. On a terminal, that's drawn below the board until there is one.
pub fn Board.report(edit self, take problem: LogLine) {
  if @output.is_terminal and Terminal.is_terminal(:error) {
    @problem = problem
  } else {
    Log.line(problem)
  }
}
