// Where the server's proofs meet the boat's. No program runs this.
//
// `run_server` calls the server's own functions in the order that feed.serve_boat is proved to,
// for any commands and any timing. Its claims take what that sends through the boat's
// `is_made_from` and `opens_only`, which are proved of every board that a connected boat draws.
import /share/areas { Cause, Name, Notice }
import /share/history { Feed, status_after }
import /share/wire { Message, Millis }
import ./area { Origin }
import ./boat/link { is_made_from }
import ./boat/view { View }
import ./boat/wording { opens_only }
import ./command { Command }
import ./feed { news }
import ./state { State }

pub type Event = enter(Command) | wait(Millis) | send_updates | send_heartbeat

// Times are from when the boat connected. A notice from before then counts as saved at 0.
pub data Run { sent: Text, notices: List<Notice>, saved_at: List<Millis> }

pub fn run_server(earlier: [Command], events: [Event]) -> Run {
  claim result.saved_at.size == result.notices.size

  // However little of the feed has arrived, no board says OPEN for an area 20 seconds after its
  // closure was saved, unless it has been reopened since.
  claim every received: List<u8>, shown: View, text: List<u8>, now: Millis, area: Name {
    if received.is_prefix_of(result.sent)
        and is_made_from(shown, received)
        and opens_only(text, shown, now)
        and text.parts('\n').has("OPEN     " + area) {
      is_fairly_open(result, area, now)
    }
  }

  var server = State.new(), notices = List<Notice>(), saved_at = List<Millis>()
  for command in earlier {
    // allow(lost-edit): this state only stands in for the store.
    enter(edit server, command, 0, edit notices, edit saved_at)
  }

  snapshot = server.snapshot()
  var sent = snapshot.lines(), number = snapshot.number, clock: Millis = 0
  spec var messages: List<Message> = []
  for event in events {
    invariant server.follows(notices) and saved_at.size == notices.size

    // What has been sent is a true feed, which is all that the boat's proofs ask.
    invariant Feed { history: notices, snapshot, messages }.is_true()
    invariant Feed { history: notices, snapshot, messages }.text() == sent
    invariant every message in messages { is_timely(message, saved_at, clock) }

    match event {
      :enter(command) => enter(edit server, command, clock, edit notices, edit saved_at)
      :wait(millis) => clock += millis
      :send_updates | :send_heartbeat => {
        batch =
          news(server, number, if event is :send_heartbeat { clock } else { none }) else continue
        sent.add(wire.lines(batch))
        number = server.latest
        spec messages = messages + batch
      }
    }
  }

  run = Run { sent, notices, saved_at }
  proof open_is_fair(run, Feed { history: run.notices, snapshot, messages }, clock)
  run
}

// A notice opened the area, and any closure since is under 20 seconds old.
pub spec fn is_fairly_open(run: Run, area: Name, now: Int) -> Bool {
  any opened, opening in run.notices {
    opening.area == area and opening.status is :open and every later, notice in run.notices {
      if later > opened and notice.area == area {
        run.saved_at.get(later) is some(at) and now < at + 20_000
      }
    }
  }
}

fn enter(
  edit server: State,
  command: Command,
  now: Millis,
  edit notices: List<Notice>,
  edit saved_at: List<Millis>,
) {
  receipt = server.enter(command, Origin { official: "", at: Moment.epoch() }, Set()) catch _ {
    return
  }

  notices.extend(receipt.notices)
  saved_at.grow_by(receipt.notices.size, now)
}

// Stands in for the desk. It enters the commands in turn, and returns the state and which of them
// were accepted.
pub fn run_desk(commands: [(Command, Origin)]) -> (State, List<Command>) {
  // An area is never open while a closure that was accepted hasn't since been lifted for its cause.
  claim every area: Name, cause: Cause {
    if stands_after(result.1, area, cause) { result.0.status(area) is some(:closed(_)) }
  }

  var server = State.new(), accepted = List<Command>()
  for (command, origin) in commands {
    invariant every area: Name {
      if was_added(accepted, accepted.size, area) { server.status(area) is not none }
    }

    invariant every area: Name, cause: Cause {
      if stands_after(accepted, area, cause) { server.closure(area, cause) is not none }
    }

    // allow(lost-edit): this state only stands in for the store.
    _ = server.enter(command, origin, Set()) catch _ { continue }
    accepted.push(command)
  }

  (server, accepted)
}

pub spec fn stands_after(commands: [Command], area: Name, cause: Cause) -> Bool {
  any closed, command in commands {
    command.closes(area, cause) is not none
      and (not command.is_for_all() or was_added(commands, closed, area))
      and every later in closed + 1..commands.size { not commands[later].lifts(area, cause) }
  }
}

// One of the first `count` commands added it.
spec fn was_added(commands: [Command], count: Int, area: Name) -> Bool {
  any at, command in commands { at < count and command is :add(name, _) and name == area }
}

// A heartbeat counts every notice that was saved before its time.
spec fn is_timely(message: Message, saved_at: [Millis], clock: Int) -> Bool {
  if message is :heartbeat(latest, sent) {
    sent <= clock and every i in latest..saved_at.size { sent <= saved_at[i] }
  }
}

proof fn open_is_fair(run: Run, whole: Feed, clock: Int) {
  require whole.is_true(), whole.text() == run.sent, whole.history == run.notices
  require run.saved_at.size == run.notices.size
  require every message in whole.messages { is_timely(message, run.saved_at, clock) }
  claim every received: List<u8>, shown: View, now: Millis, area: Name {
    if received.is_prefix_of(run.sent)
        and is_made_from(shown, received)
        and shown.sign(area, now) is :open {
      is_fairly_open(run, area, now)
    }
  } by {
    comes_from_a_notice(run.notices, shown.number, area)
  }
}

proof fn comes_from_a_notice(notices: [Notice], count: Int, area: Name) {
  claim if status_after(notices, count, area) is some(status) {
    count <= notices.size and any at in 0..count {
      notices[at].area == area
        and notices[at].status == status
        and every later in at + 1..count { notices[later].area != area }
    }
  }
}

test "the run that's proved about sends what the real server does" {
  events: List<Event> = [
    :send_heartbeat,
    :wait(1_000),
    :enter(:close("samsih", "")),
    :enter(:close("samish", "algae")),
    :send_updates,
    :wait(4_000),
    :send_heartbeat,
  ]
  run = run_server([:add("samish", ""), :reopen("samish")], events)
  expect run.sent
    == "SNAPSHOT 2 1\nAREA samish OPEN\nHEARTBEAT 2 0\nUPDATE 3 samish CLOSED algae\nHEARTBEAT 3 5000\n"
  expect run.notices.map(notice => notice.status) == [:closed(""), :open, :closed("algae")]
  expect run.saved_at == [0, 0, 1_000]
}

test "the desk that's proved about accepts and refuses commands" {
  commands: List<Command> = [
    :add("bay", ""),
    :reopen("bay"),
    :impose("algae", ["bay"], ""),
    :impose("rain", ["bay"], ""),
    :lift("rain", ["bay"]),
    :reopen("bay"),
  ]
  origin = Origin { official: "ann", at: Moment.epoch() }
  (server, accepted) = run_desk(commands.map(command => (command, origin)))
  expect accepted == commands[..5] and not server.is_open("bay")
}
