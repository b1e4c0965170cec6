// Enters one notice at the server's desk.
import cli
import net
import settings
import server/listener
import /share/areas { Name, Reason }

const patience = 30s
const max_reply_size = 256

// Closes or reopens a shellfish area, on the server's machine. Set TOKEN to your token.
data Options {
  desk: net.Port,  // the server's --desk
  action: Action,
}

Options is cli.Cli { action as "COMMAND" }

type Action =
  | add(area: Name, reason: Reason?)    // add an area, which starts out closed
  | close(area: Name, reason: Reason?)  // close an area
  | reopen(area: Name)                  // reopen an area

fn Action.line(self) -> Text {
  match self {
    :add(area, reason) => "ADD {area} {reason else ""}\n"
    :close(area, reason) => "CLOSE {area} {reason else ""}\n"
    :reopen(area) => "REOPEN {area}\n"
  }
}

// Returns the desk's reply to the action, or its refusal of the token.
fn ask(socket: net.Conn, token: settings.Secret, action: Action) -> Text {
  var connection = listener.wrap_outgoing(socket.id(), patience)
  connection.send("TOKEN {token.expose()}\n")
  greeting = connection.read_line(max_reply_size).utf8_lossy()
  if greeting != "OK" { return greeting }

  connection.send(action.line())
  connection.read_line(max_reply_size).utf8_lossy()
}

fn explain(reply: Str) -> LogLine {
  match reply {
    "ERR denied" => "NOT ENTERED: the token was refused"
    "ERR busy" => "NOT ENTERED: the desk is full, so try again"
    "ERR area_exists" => "NOT ENTERED: that area has already been added"
    "ERR no_such_area" => "NOT ENTERED: there's no area with that name"
    "ERR too_many_areas" => "NOT ENTERED: the server has no room for another area"
    "ERR not_saved" => "NOT ENTERED: the server couldn't save it, so see its log and try again"
    else => "NOT CONFIRMED: the server said {reply}, so check the feed"
  }
}

// The exit code is 0 if the notice was confirmed, 2 for a bad setting, and otherwise 1.
fn main() -> u8 {
  options = cli.read<Options>("official")
  token = settings.secret("TOKEN") else fail cli.invalid("official", "TOKEN isn't set")
  socket = net.connect("127.0.0.1", options.desk) catch e {
    Log.line("NOT ENTERED: can't reach the desk: {e}")
    return 1
  }

  reply = ask(socket, token, options.action) catch e {
    Log.line("NOT CONFIRMED: there was no reply ({e}), so check the feed")
    return 1
  }

  number = reply.strip_prefix("OK ") else {
    Log.line(explain(reply))
    return 1
  }

  Console.print("entered as update {number}")
  0
}
