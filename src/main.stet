// The server of the harvest closure feed. README.md describes its protocols.
import cli
import net
import system
import tasks
import server/config
import server/listener
import server/saved_state
import ./desk
import ./feed
import ./state { database }
import ./unsaved { Unsaved }

// Tells boats which shellfish areas are closed. Set OFFICIALS to NAME:TOKEN,NAME:TOKEN.
data Options is cli.Cli {
  listen: net.Address,  // where boats connect
  desk: net.Port,       // where officials connect, from this machine only
  data: cli.File?,      // the folder that holds the areas (data by default)
}

// The desk is the only way to change the saved state.
claim never uses saved_state.Database.change except [desk.save]
claim never uses desk.save except [desk.serve_official]

fn serve_boats(address: net.Address) {
  has_listened = listener.serve(
    address.host,
    address.port,
    feed.options,
    port => Console.line("feed on {address.line_with_port(port)}"),
    connection => feed.serve_boat(edit connection),
    (_, _) => {},  // However its connection ends, a boat does the same thing.
  )
  if not has_listened { tasks.quit(1) }
}

// Officials have a listener of their own, so that a crowd of boats can't take their places.
fn serve_officials(port: net.Port, officials: config.Tokens) {
  has_listened = listener.serve(
    "127.0.0.1",
    port,
    desk.options,
    number => Console.line("desk on 127.0.0.1:{number}"),
    connection => desk.serve_official(edit connection, officials),
    desk.send_goodbye,
  )
  if not has_listened { tasks.quit(1) }
}

// The exit code is 2 for a bad setting, 3 if the data is in use, 4 if it's damaged, and 1 for any
// other failure.
fn main() {
  system.private_file_modes()
  options = cli.read<Options>("server")
  officials = config.tokens_from_env("OFFICIALS")
  folder: Path = options.data?.path() else "data"
  with saved_state.Store = database.open_in(folder), Unsaved = unsaved.new() {
    database.upkeep().run(() => {
      _ = tasks.all(
        () => serve_boats(options.listen),
        () => serve_officials(options.desk, officials),
      )
    })
  }
}
