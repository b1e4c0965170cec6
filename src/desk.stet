// The desk, where an official signs in and enters notices. Each is confirmed once it's on disk.
import error
import net
import server/auth_throttle
import server/config
import server/listener
import server/rules
import server/saved_state { Database }
import /share/areas { Cause, Name, Reason }
import ./area { Origin }
import ./command { Command, Names, OtherCause }
import ./listing
import ./state { Receipt, Refusal, State, database }
import ./turns { Ticket }
import ./unsaved { Unsaved }

// This is for TOKEN, ADD, CLOSE and REOPEN.
const max_short_line_size = 1_024

// The commands for causes may be longer. An official who names every area there is still has to be
// told that it's too many.
const max_long_line_size = 256 << 10

pub const options: listener.Options = listener.Options {
  max_connections: 64,
  files_per_connection: 0,
  idle_timeout: 15m,
  request_read_timeout: 30s,
  shutdown_timeout: 4s,
}

pub fn serve_official(edit connection: listener.Connection, officials: config.Tokens) {
  // A command is only saved if it's the line that was just read, from someone who has signed in.
  claim before save(command, official) {
    (any auth_throttle.verify_token_text(_, _, tokens) returned :valid(name) {
      identical(tokens, officials) and name == official
    })
      and last listener.Connection.read_line returned line
      and last parse_request(line) returned :enter(command)
  }

  // Anyone else learns only that they were refused.
  claim before listener.Connection.send(_, bytes) {
    auth_throttle.verify_token_text returned :valid(_) or bytes == "ERR denied\n"
  }

  official = authenticate(edit connection, officials) else return connection.send("ERR denied\n")
  connection.send("OK\n")
  loop {
    connection.mark_idle()
    line = connection.read_line(max_long_line_size)
    request = parse_request(line) catch mistake {
      connection.send("ERR {mistake.name}\n")

      // The client may be speaking another protocol, so its later lines mustn't run as commands.
      if mistake is :bad_command { return }
      continue
    }

    match request {
      :enter(command) => connection.send("{save(command, official)}\n")
      :list(only) => connection.send(listing.reply(database.state(), Unsaved.failures(), only))
    }

    connection.flush()  // The next command may wait for the disk.
  }
}

pub fn send_goodbye(socket: net.Conn, reason: listener.EndReason) {
  match reason {
    :full => _ = Net.write(socket, "ERR busy\n")
    :too_long => _ = Net.write(socket, "ERR bad_command\n")
    :draining | :idle | :stopped(_) | :closed | :aborted => {}
  }
}

// Returns the official's name.
fn authenticate(edit connection: listener.Connection, officials: config.Tokens) -> Text? {
  connection.mark_idle()
  line = connection.read_line(max_short_line_size)
  token = try (try line.utf8()).strip_prefix("TOKEN ")
  match auth_throttle.verify_token_text(connection.socket, token, officials) {
    :valid(name) => name
    :invalid | :try_later => none
  }
}

type Request = enter(Command) | list(Name?)
type Mistake = bad_command | bad_cause | bad_name | too_many_named | bad_reason

fn parse_request(line: [u8]) -> Request fails Mistake {
  // Nothing else is taken for a reopening, or for the lifting of a cause.
  claim if succeeds and result is :enter(:reopen(area)) { line.trim() == "REOPEN " + area }
  claim if succeeds and result is :enter(:lift(cause, _)) {
    line.trim().starts_with("LIFT " + cause + " ")
  }

  claim if succeeds and result is :enter(:lift_all(cause)) {
    line.trim() == "LIFT " + cause + " ALL"
  }

  text = line.utf8() else fail Mistake.bad_command
  (verb, arguments) = text.trim().cut(' ')
  if line.size > max_short_line_size and verb is "ADD" | "CLOSE" | "REOPEN" {
    fail Mistake.bad_command
  }

  if verb == "LIST" and arguments is none { return :list(none) }

  (first, rest) = (arguments else fail Mistake.bad_command).cut(' ')
  match verb {
    "ADD" => :enter(:add(parse_name(first), parse_reason(rest else "")))
    "CLOSE" => :enter(:close(parse_name(first), parse_reason(rest else "")))
    "REOPEN" if rest is none => :enter(:reopen(parse_name(first)))
    "IMPOSE" => {
      (names, reason) = (rest else fail Mistake.bad_command).cut(' ')
      if names == "ALL" {
        :enter(:impose_all(parse_other_cause(first), parse_reason(reason else "")))
      } else {
        :enter(:impose(parse_cause(first), parse_names(names), parse_reason(reason else "")))
      }
    }
    "LIFT" if rest is some("ALL") => :enter(:lift_all(parse_other_cause(first)))
    "LIFT" if rest is some(names) and not names.has(' ') => {
      :enter(:lift(parse_cause(first), parse_names(names)))
    }
    "LIST" if rest is none => :list(parse_name(first))
    else => fail Mistake.bad_command
  }
}

fn parse_name(text: Str) -> Name fails Mistake { Name.of(text) else fail Mistake.bad_name }

fn parse_names(text: Str) -> Names fails Mistake {
  Names.of(text.split(',').map(name => parse_name(name))) else fail Mistake.too_many_named
}

fn parse_cause(text: Str) -> Cause fails Mistake { Cause.of(text) else fail Mistake.bad_cause }

fn parse_other_cause(text: Str) -> OtherCause fails Mistake {
  OtherCause.of(parse_cause(text)) else fail Mistake.bad_cause
}

fn parse_reason(text: Str) -> Reason fails Mistake {
  Reason.of(text.trim()) else fail Mistake.bad_reason
}

// However a save ends, even by a panic, a closure that wasn't saved or refused counts as failed.
unique type Attempt { ticket: Ticket } cleanup note_failed(ticket)

fn note_failed(ticket: Ticket) { Unsaved.note_failed(ticket, database.state()) }

// Returns the reply.
fn save(command: Command, official: Str) -> Text {
  // It says OK exactly when the store has saved this command's notices, and gives the last number.
  claim result.starts_with("OK") == (Database<State>.change<Receipt> returned _)
  claim every Database<State>.change<Receipt> returned receipt {
    result == confirmation(command, receipt)
  }

  claim Database.change called or unsaved.wait_for_turn returned false
  claim before State.enter(_, entered, _, _) { entered == command }

  // It opens no area where a closure for another cause has failed by the time that its turn comes.
  claim before Unsaved.failed_besides(cause) {
    cause == command.cause() and unsaved.wait_for_turn returned true
  }

  claim not result.starts_with("OK")
    or (last Unsaved.failed_besides returned areas
      and last Database<State>.change<Receipt> returned receipt
      and receipt.opens_none_of(areas))

  // A closure is noted before the save begins, and only its own success or refusal takes it off.
  claim before Database.change(_, _, _) { Unsaved.begin(command) returned _ }
  claim before Unsaved.note_saved(ticket, cause, areas) {
    Unsaved.begin returned ticket
      and cause == command.cause()
      and any Database<State>.change<Receipt> returned receipt { areas == receipt.areas() }
  }

  claim before Unsaved.note_refused(ticket) { Unsaved.begin returned ticket }
  claim if result == "ERR not_saved" or result == "ERR maybe_saved" {
    Unsaved.note_refused never called
  }

  // So the command's turn always ends.
  claim Unsaved.note_saved called or Unsaved.note_refused called or Unsaved.note_failed called

  attempt = Attempt { ticket: Unsaved.begin(command, Clock.monotonic()) }
  if not unsaved.wait_for_turn(attempt.ticket) { return "ERR not_saved" }

  failed = Unsaved.failed_besides(command.cause())
  receipt = database.change(rules.no_caller(), (state, tx) => {
    state.enter(command, Origin { official, at: tx.now }, failed)
  }) catch e {
    match e {
      Refusal(refusal) => {
        Unsaved.note_refused(attempt.ticket)
        attempt.cancel_cleanup()
        return refusal_reply(command, refusal)
      }
      error.Error(failure) => {
        Log.line("can't save {command} for {official}: {failure}")
        return if failure.had_no_effect() { "ERR not_saved" } else { "ERR maybe_saved" }
      }
    }
  }

  Unsaved.note_saved(attempt.ticket, command.cause(), receipt.areas())
  attempt.cancel_cleanup()
  log_notices(command, official, receipt)
  confirmation(command, receipt)
}

fn confirmation(command: Command, receipt: Receipt) -> Text {
  claim result == "OK {receipt.last}"
    or (command is :lift(_, _) | :lift_all(_)
      and result.starts_with("OK {receipt.last} STILL_CLOSED "))

  // Only a LIFT can have areas to name, since a REOPEN is refused if its area would stay closed.
  closed = receipt.notices.filter(it => it.status is :closed(_)).map(it => it.area)
  if command.is_lift() and command.takes_a_list() and not closed.is_empty() {
    "OK {receipt.last} STILL_CLOSED {closed.join(",")}"
  } else {
    "OK {receipt.last}"
  }
}

fn refusal_reply(command: Command, refusal: Refusal) -> Text {
  match refusal {
    :nothing_to_close => "ERR no_such_area ALL"
    :nothing_to_lift => "ERR no_such_closure ALL"
    :at_fault(area, fault) if command.takes_a_list() => "ERR {fault.name} {area}"
    :at_fault(_, fault) => "ERR {fault.name}"
    :reason_is_area(first_word) => "ERR reason_is_area {first_word}"
    :unsaved_closure(area) => "ERR unsaved_closure {area}"
  }
}

// Each notice has a line of its own, since the log would cut a long list of areas short.
fn log_notices(command: Command, official: Str, receipt: Receipt) {
  first = receipt.last - receipt.notices.size + 1
  for i, notice in receipt.notices {
    Log.line("notice {first + i} by {official}: {command.part_for(notice.area)}")
  }
}
