// The board on a terminal. It's brought up to date every time, even with no change, so that its
// clock shows the crew if the program has frozen.
import /share/areas { Name }
import /share/wire { Millis }
import ./display { Display, Frame }
import ./output { Output }
import ./pages { Page, Screen }
import ./view { View }
import ./wording { max_heading_size, render, row, time_words }

pub type TerminalBoard {
  started: MonotonicTime,  // The pages' turns are counted from this.
  display: Display,
  problem: LogLine? = none,
}

pub fn TerminalBoard.new() -> TerminalBoard {
  now = Clock.monotonic()
  TerminalBoard { started: now, display: Display.new(now) }
}

// Why there's no feed is drawn below the board until there is one.
pub fn TerminalBoard.set_problem(edit self, take problem: LogLine) { @problem = problem }

pub fn TerminalBoard.show(edit self, edit output: Output, view: View, areas: [Name], now: Millis) {
  claim output.is_terminal == old output.is_terminal

  // It draws a frame that has a page of this view's board, the time and any problem.
  claim Output.write called
  claim before Output.write(_, sent) {
    last Frame.new returned frame and last Display.draw(_, frame, _) returned sent
  }

  claim before Frame.new(_, _, text) {
    last TerminalBoard.page returned page
      and last TerminalBoard.problem_line returned problem
      and any Clock.now returned date {
        text == render(view, page.areas, now) + time_words(date) + page.label() + "\n" + problem
      }
  }

  // A frame doesn't count as drawn unless the system says that all of it was written.
  claim not (last Output.write returned :written)
    or (last Frame.new returned frame and @display.drawn == frame)
  claim last Output.write returned :written
    or if last Output.write returned :spoiled {
      @display.drawn is none
    } else {
      @display == old @display
    }

  if view.trouble is not :disconnected { @problem = none }

  screen = Screen.measure()
  page = @page(screen, view, areas, now)
  board = "{render(view, page.areas, now)}{time_words(Clock.now())}{page.label()}\n"
  frame = Frame(screen, page.number, board + @problem_line())

  var next_display = copy @display
  match output.write(next_display.draw(frame, Clock.monotonic())) {
    :written => @display = next_display
    :spoiled => @display.forget()
    :not_begun => {}
  }
}

// Returns the page whose turn it is.
fn TerminalBoard.page(self, screen: Screen, view: View, areas: [Name], now: Millis) -> Page {
  // Below the areas come the heading, the page's label, any problem and the cursor.
  problem_size = @problem.map(problem => "{problem}".size) else 0
  room = screen.rows - screen.height_of(max_heading_size) - screen.height_of(problem_size) - 2
  pages.page_at(
    Clock.monotonic() - @started,
    areas,
    room,
    area => screen.height_of(row(area, view.sign(area, now)).size - 1),
  )
}

fn TerminalBoard.problem_line(self) -> Text { @problem.map(problem => "{problem}\n") else "" }
