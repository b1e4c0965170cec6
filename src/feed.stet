// Sends one boat its snapshot, and then updates and heartbeats.
//
// Nothing is pushed to a boat. Its own task remembers the last number that it sent, and reads what
// comes next from the saved state. So no notice can fall between the snapshot and the updates, and
// a stalled boat holds up only that task.
import server/listener
import /share/areas { Number, max_areas }
import /share/wire { Message, Millis, heartbeat_interval }
import ./state { State, database }
import ./unsaved { Unsaved }

pub const options: listener.Options = listener.Options {
  files_per_connection: 0,
  memory_per_connection: max_areas * 320,  // A stalled boat may hold the largest snapshot.
  write_timeout: 30s,
  shutdown_timeout: 4s,
}

pub fn serve_boat(edit connection: listener.Connection) {
  connected_at = Clock.monotonic()
  var (sent, text) = snapshot_lines(database.state())
  var heartbeat_due = connected_at
  loop {
    connection.send(replace(edit text, ""))
    wait_for_notice(edit connection, sent, heartbeat_due - Clock.monotonic())

    // The clock is read first, so the state is at least as new as the heartbeat says.
    now = Clock.monotonic()
    state = database.state()
    updates = state.updates_after(sent) else return  // The boat will come back for a snapshot.
    for update in updates { text.add(update.line()) }

    sent = state.latest
    if now >= heartbeat_due {
      heartbeat = Message.heartbeat(sent, Millis((now - connected_at).ms()))
      if not Unsaved.any_overdue(state, now) { text.add(heartbeat.line()) }
      heartbeat_due = now + heartbeat_interval
    }
  }
}

fn snapshot_lines(state: State) -> (Number, Text) {
  snapshot = state.snapshot()
  (snapshot.number, snapshot.lines())
}

// Waits until there's a notice after `sent`, or the time is up.
fn wait_for_notice(edit connection: listener.Connection, sent: Number, timeout: Duration) {
  news = database.watch(state => state.latest > sent) catch e {
    Log.line("can't watch for notices: {e}")
    fail listener.EndReason.aborted
  }

  connection.mark_idle()
  event = connection.wait_for_input_or(news.key, timeout, () => news.is_due())

  // A boat has nothing to say, so this is something else.
  if event is :input { fail listener.EndReason.aborted }
}
