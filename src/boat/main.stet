// The client of the harvest closure feed.
import cli
import settings
import sockets
import /share/areas { Name }
import ./board { Board }
import ./link

// Shows which shellfish areas are open, closed or unknown, until it's stopped.
data Options {
  server: settings.Peer,  // the feed's address
  areas: List<Name>,      // the areas to show (all of them by default)
}

Options is cli.Cli { areas as "AREA" }

claim never uses Stdout except [Board.put_up, Board.show, Board.take_down, cli.read]

fn main() {
  options = cli.read<Options>("boat")
  var board = Board(options.areas)

  // The last board mustn't be left with anything open, so a signal has to let it be redrawn.
  _ = sockets.until_signal([:term, :int, :hup, :quit], 2s, () => {
    board.put_up()
    link.follow(options.server, edit board)
    board.take_down()
  })
}
