// The board that the crew reads, which goes either to a terminal or to a pipe.
import unix
import /share/areas { Name }
import /share/wire { Millis }
import ./display { to_normal_screen }
import ./output { Output }
import ./pipe { PipeBoard }
import ./terminal { TerminalBoard }
import ./view { View }

type Medium = pipe(PipeBoard) | terminal(TerminalBoard)

pub type Board {
  chosen: List<Name>,  // If this is empty, the board shows every area.
  output: Output,
  medium: Medium,
}
  claim (@medium is :terminal(_)) == @output.is_terminal

pub fn Board.new(take chosen: List<Name>) -> Board {
  output = Output.new()
  medium: Medium = if output.is_terminal {
    :terminal(TerminalBoard.new())
  } else {
    :pipe(PipeBoard.new())
  }

  Board { chosen, output, medium }
}

pub fn Board.show(edit self, view: View, now: Millis) {
  // Its own medium is given this view, its areas and the time, and keeps what it makes of them.
  claim @chosen == old @chosen
  claim PipeBoard.show called or TerminalBoard.show called
  claim before PipeBoard.show(pipe, _, given, areas, at) {
    old @medium == :pipe(pipe)
      and identical(given, view)
      and areas == listed(view, old @chosen)
      and at == now
  }

  claim before TerminalBoard.show(terminal, _, given, areas, at) {
    old @medium == :terminal(terminal)
      and identical(given, view)
      and areas == listed(view, old @chosen)
      and at == now
  }

  claim every PipeBoard.show(pipe) returned _ { @medium == :pipe(pipe) }
  claim every TerminalBoard.show(terminal) returned _ { @medium == :terminal(terminal) }

  areas = listed(view, @chosen)
  match edit @medium {
    :pipe(pipe) => pipe.show(edit @output, view, areas, now)
    :terminal(terminal) => terminal.show(edit @output, view, areas, now)
  }
}

fn listed(view: View, chosen: [Name]) -> List<Name> {
  claim every area: Name {
    result.has(area) == if chosen.is_empty() { view.areas.has(area) } else { chosen.has(area) }
  }

  if chosen.is_empty() { view.areas.keys().sorted() } else { copy chosen }
}

// Says why there's no feed. Logging that to the board's own terminal would move its lines.
pub fn Board.report(edit self, take problem: LogLine) {
  match edit @medium {
    :terminal(terminal) if Terminal.is_terminal(:error) => terminal.set_problem(problem)
    :terminal(_) | :pipe(_) => Log.line(problem)
  }
}

pub fn Board.say_stopped(edit self) { @output.say_stopped() }

// Returns false if the crew may be left with a board that has something open.
pub fn Board.take_down(edit self) -> Bool {
  match @medium {
    :pipe(pipe) => not pipe.is_behind
    :terminal(_) => @output.write(to_normal_screen) is :written
  }
}
