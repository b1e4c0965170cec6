// Sends one boat its snapshot, and then updates and heartbeats.
//
// Nothing is pushed to a boat. Its own task remembers the last number that it sent, and reads what
// comes next from the saved state. So no notice can fall between the snapshot and the updates, and
// a stalled boat holds up only that task.
import server/listener
import server/saved_state { Database }
import /share/areas { Notice, Number, max_areas }
import /share/wire { Message, Millis, heartbeat_interval }
import ./state { State, database }
import ./unsaved { Unsaved }

pub const options: listener.Options = listener.Options {
  files_per_connection: 0,
  memory_per_connection: max_areas * 320,  // A stalled boat may hold the largest snapshot or batch.
  write_timeout: 30s,
  shutdown_timeout: 4s,
}

pub fn serve_boat(edit connection: listener.Connection) {
  // The boat is sent one snapshot and then each batch of news, once and in order, and nothing else.
  claim State.snapshot.calls.size <= 1 and listener.Connection.send called
  claim before listener.Connection.send(_, bytes) { is_next_to_send(bytes) }

  // It never waits with something unsent, and each batch starts where the last thing that it sent
  // ended. So a closure that's too late for the snapshot is in the news.
  claim before wait_for_notice(_, sent, _) { is_all_sent() and ends_at(sent) }
  claim before news(_, sent, _) { is_all_sent() and ends_at(sent) }

  // Each is made from the saved state. For news, that's read after the clock, so a heartbeat's
  // number is at least as new as its time says.
  claim before State.snapshot(state) { is_last_read(state) }
  claim before news(state, _, _) {
    is_last_read(state) and after Clock.monotonic returned _ { Database.state called }
  }

  // A heartbeat isn't dated ahead, and isn't sent while a closure is overdue.
  claim before news(state, _, heartbeat) {
    if heartbeat is some(millis) {
      last Clock.monotonic returned now
        and (any Clock.monotonic returned start { millis == (now - start).ms() })
        and last Unsaved.any_overdue(state, now) returned false
    }
  }

  connected_at = Clock.monotonic()
  var (sent, text) = snapshot_lines(database.state())
  var heartbeat_due = connected_at
  loop {
    invariant is_next_to_send(text) and ends_at(sent)

    connection.send(replace(edit text, ""))
    wait_for_notice(edit connection, sent, heartbeat_due - Clock.monotonic())

    now = Clock.monotonic()
    state = database.state()
    var heartbeat: Millis? = none
    if now >= heartbeat_due {
      if not Unsaved.any_overdue(state, now) { heartbeat = Millis((now - connected_at).ms()) }
      heartbeat_due = now + heartbeat_interval
    }

    messages = news(state, sent, heartbeat) else return  // The boat will come back for a snapshot.
    text = wire.lines(messages)
    sent = state.latest
  }
}

spec fn is_next_to_send(bytes: [u8]) -> Bool {
  listener.Connection.send.calls.size == news.calls.size
    and if news called {
      last news returned some(messages) and bytes == wire.messages_text(messages)
    } else {
      last State.snapshot returned snapshot and bytes == wire.snapshot_text(snapshot)
    }
}

spec fn is_all_sent() -> Bool { listener.Connection.send.calls.size == news.calls.size + 1 }

// The latest snapshot or batch goes up to this number.
spec fn ends_at(number: Int) -> Bool {
  if news called {
    last news(read_from) returned some(_) and number == read_from.latest
  } else {
    last State.snapshot returned snapshot and number == snapshot.number
  }
}

spec fn is_last_read(state: State) -> Bool {
  last Database<State>.state returned saved and identical(saved.value, state)
}

fn snapshot_lines(state: State) -> (Number, Text) {
  snapshot = state.snapshot()
  (snapshot.number, snapshot.lines())
}

// Returns the updates after `sent`, and then a heartbeat if it's given a time for one. It returns
// none if the boat is too far behind.
pub fn news(state: State, sent: Number, heartbeat: Millis?) -> List<Message>? {
  require sent <= state.latest

  // Every notice since is there, in order, and the heartbeat has the latest number.
  claim every notices: List<Notice> {
    if state.follows(notices) and result is some(messages) {
      every i in 0..notices.size - sent {
        messages.get(i) is some(:update(number, notice))
          and number == sent + 1 + i
          and notice == notices[sent + i]
      }
    }
  }

  claim if result is some(messages) {
    if heartbeat is some(millis) {
      messages.size == state.latest - sent + 1
        and messages.last() == :heartbeat(state.latest, millis)
    } else {
      messages.size == state.latest - sent
    }
  }

  claim every notices: List<Notice> {
    if state.follows(notices) { (result is none) == (state.latest - sent > 2_200) }
  }

  var messages = try state.updates_after(sent)
  if heartbeat is some(millis) { messages.push(:heartbeat(state.latest, millis)) }
  messages
}

// Waits until there's a notice after `sent`, or the time is up.
fn wait_for_notice(edit connection: listener.Connection, sent: Number, timeout: Duration) {
  news = database.watch(state => state.latest > sent) catch e {
    Log.line("can't watch for notices: {e}")
    fail listener.EndReason.aborted
  }

  connection.mark_idle()
  event = connection.wait_for_input_or(news.key, timeout, () => news.is_due())

  // A boat has nothing to say, so this is something else.
  if event is :input { fail listener.EndReason.aborted }
}
