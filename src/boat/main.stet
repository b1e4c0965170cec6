// The client of the harvest closure feed.
import cli
import settings
import sockets
import tasks
import unix { SignalKind }
import /share/areas { Name }
import ./board { Board }
import ./ending
import ./link
import ./output { Output }
import ./pipe { PipeBoard }
import ./terminal { TerminalBoard }

// Shows which shellfish areas are open, closed or unknown, until it's stopped.
data Options {
  server: settings.Peer,  // the feed's address
  areas: List<Name>,      // the areas to show (all of them by default)
}

Options is cli.Cli { areas as "AREA" }

claim never uses Stdout except [Output.write, cli.read]
claim never uses Output.write except [PipeBoard.show, TerminalBoard.show, Board.take_down]
claim never uses PipeBoard.show except [Board.show]
claim never uses TerminalBoard.show except [Board.show]

const requests_to_stop: List<SignalKind> = [:term, :int, :hup, :quit, :xcpu]
const harmless: List<SignalKind> = [:winch, :chld, :cont]

// Left alone, these would end the program at once, or for Ctrl-Z, freeze it.
const other_signals: List<SignalKind> = SignalKind.all.filter(kind => {
  kind.can_be_received and not requests_to_stop.has(kind) and not harmless.has(kind)
})

// The exit code is 1 if the last board couldn't be written.
fn main() -> u8 {
  options = cli.read<Options>("boat")
  var board = Board(options.areas)

  // The last board mustn't be left with anything open, so a signal has to let it be redrawn.
  (is_taken_down, _) = sockets.until_signal(requests_to_stop, ending.time_in_all, () => {
    sockets.receive_signals(other_signals, signals => {
      _ = tasks.cancel_when_with(
        edit board,
        () => signals.next(),
        lent => link.follow(options.server, edit lent),
      )
      tasks.uncanceled(ending.time_to_take_down, () => board.take_down())
    })
  })

  if is_taken_down { 0 } else { 1 }
}
