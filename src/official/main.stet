// Sends one command to the server's desk.
import cli
import net
import settings
import server/listener
import /share/areas { Cause, Name, Reason }

const patience = 30s
const max_reply_size = 1 << 20  // A line may name 100 areas, or an official of any length.

// Closes, reopens or lists shellfish areas, on the server's machine. Set TOKEN to your token.
data Options {
  desk: net.Port,  // the server's --desk
  action: Action,
}

Options is cli.Cli { action as "COMMAND" }

// The desk judges how many there may be.
type AreaText = Text
  where it == "ALL" or it.split(',').all(name => Name.of(name) is not none),
    "areas are ALL, or names with commas between them, each of 1 to 64 lower-case letters, digits, hyphens and dots"

type Action =
  | add(area: Name, reason: Reason?)  // add an area, which starts out closed
  | close(area: Name, reason: Reason?)  // close an area, for the cause "general"
  | reopen(area: Name)  // reopen an area that's closed for no other cause
  | impose(cause: Cause, areas: AreaText, reason: Reason?)  // close areas (a,b or ALL) for a cause
  | lift(cause: Cause, areas: AreaText)  // lift that cause, and no other, from areas (a,b or ALL)
  | list(area: Name?)  // list the closures that stand

fn Action.line(self) -> Text {
  match self {
    :add(area, reason) => "ADD {area} {reason else ""}\n"
    :close(area, reason) => "CLOSE {area} {reason else ""}\n"
    :reopen(area) => "REOPEN {area}\n"
    :impose(cause, areas, reason) => "IMPOSE {cause} {areas} {reason else ""}\n"
    :lift(cause, areas) => "LIFT {cause} {areas}\n"
    :list(area) => "LIST {area else ""}\n"
  }
}

// The desk's first line, and any that follow a count.
data Reply { head: Text, listed: List<Text> = [] }

// Returns the desk's reply to the action, or its refusal of the token.
fn ask(socket: net.Conn, token: settings.Secret, action: Action) -> Reply {
  var connection = listener.wrap_outgoing(socket.id(), patience)
  connection.send("TOKEN {token.expose()}\n")
  greeting = read_line(edit connection)
  if greeting != "OK" { return Reply { head: greeting } }

  connection.send(action.line())
  var reply = Reply { head: read_line(edit connection) }
  if action is :list(_) and reply.head.strip_prefix("OK ") is some(digits) {
    count = digits.to_int() else fail listener.EndReason.aborted
    for _ in 0..count { reply.listed.push(read_line(edit connection)) }
  }

  reply
}

fn read_line(edit connection: listener.Connection) -> Text {
  connection.read_line(max_reply_size).utf8_lossy()
}

// Returns why the desk did nothing, or none if the reply leaves that in doubt.
fn explain(reply: Str, action: Action) -> LogLine? {
  (word, named) = (try reply.strip_prefix("ERR ")).cut(' ')

  // The desk doesn't name the area of a command that can have only one.
  area: Str = match action {
    :add(only, _) | :close(only, _) | :reopen(only) => only
    :impose(_, _, _) | :lift(_, _) | :list(_) => named else ""
  }

  match word {
    "denied" => "the token was refused"
    "busy" => "the desk is full, so try again"
    "area_exists" => "that area has already been added ({area})"
    "bad_cause" => "general keeps new and disused areas closed, so it can't be used with ALL"
    "no_such_area" if area == "ALL" => "there are no areas"
    "no_such_area" => "there's no area with that name ({area})"
    "too_many_areas" => "the server has no room for another area ({area})"
    "too_many_named" => "a command can name at most 100 areas"
    "too_many_causes" => "that area already has 8 causes besides general ({area})"
    "no_such_closure" if area == "ALL" => "no area is closed for that cause"
    "no_such_closure" => "that area isn't closed for that cause ({area})"
    "other_causes" => "that area is closed for other causes, which have to be lifted ({area})"
    "reason_is_area" =>
      "the reason only names areas ({try named}), so put commas between areas in impose"
    "unsaved_closure" => "that area has an UNSAVED closure ({area}), so enter that closure again"
    "not_saved" => "the server couldn't save it, so see its log and try again"
    else => none
  }
}

// Each of these logs what went wrong, and returns the exit code.
fn Action.report_undone(self, why: LogLine) -> u8 {
  Log.line(if self is :list(_) { "NOT LISTED: {why}" } else { "NOT ENTERED: {why}" })
  1
}

fn Action.report_doubt(self, why: LogLine) -> u8 {
  if self is :list(_) { return @report_undone(why) }
  Log.line("NOT CONFIRMED: {why}, so check the feed")
  1
}

// The exit code is 0 if the command was confirmed, 2 for a bad setting, and otherwise 1.
fn main() -> u8 {
  options = cli.read<Options>("official")
  action = options.action
  token = settings.secret("TOKEN") else fail cli.invalid("official", "TOKEN isn't set")
  socket = net.connect("127.0.0.1", options.desk) catch e {
    return action.report_undone("can't reach the desk: {e}")
  }

  reply = ask(socket, token, action) catch e {
    return action.report_doubt("there was no reply ({e})")
  }

  confirmed = reply.head.strip_prefix("OK ") else {
    if explain(reply.head, action) is some(why) { return action.report_undone(why) }
    return action.report_doubt("the server said {reply.head}")
  }

  if action is :list(_) {
    for line in reply.listed { Console.print(line) }
  } else {
    (number, still_closed) = confirmed.cut_text(" STILL_CLOSED ")
    Console.print("entered as update {number}")
    if still_closed is some(names) { Console.print("still closed: {names}") }
  }

  0
}
