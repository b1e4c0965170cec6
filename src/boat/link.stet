// Follows the feed, and connects again for a fresh snapshot whenever it can't be trusted.
import backoff
import net
import settings
import system
import tasks
import server/listener
import /share/areas { Name, Status }
import /share/wire { Millis, Snapshot, max_line_size }
import ./board { Board }
import ./stopwatch { Stopwatch }
import ./view { View, fresh_for_ms }

const redraw_interval = 1s
const never_woken = tasks.Notify.new()

type Garbled {}

Garbled is Shown {
  fn text(self) -> LogLine { "the server sent something that isn't part of the feed" }
}

// Runs until it's canceled, and leaves nothing shown as open.
pub fn follow(server: settings.Peer, edit board: Board) {
  var view = View.before_connecting()
  var retries = backoff.Backoff.new(system.no_limit, first_delay: 500ms, max_delay: 10s)
  board.show(view, 0)
  loop {
    follow_until_trouble(server, edit view, edit board, edit retries) catch e {
      view.disconnect()
      board.show(view, 0)  // With trouble, the time makes no difference.
      if not tasks.is_canceled() { Log.line("no feed: {e}") }
    }

    if not retries.wait() { return }
  }
}

fn follow_until_trouble(
  server: settings.Peer,
  edit view: View,
  edit board: Board,
  edit retries: backoff.Backoff,
) {
  // This has to come before connecting, so that the server's count starts after ours.
  var stopwatch = Stopwatch.start()
  socket = net.connect(server.host, server.port)
  var connection = listener.wrap_outgoing(socket.id(), Duration.from_ms(fresh_for_ms))
  snapshot = read_snapshot(edit connection)
  view = View(snapshot, stopwatch.read())
  loop {
    now = stopwatch.read()
    receive_buffered(edit connection, edit view, now)
    view.notice_silence(now)
    board.show(view, now)
    if view.trouble is not none { return }
    if view.is_live(now) { retries.reset() }

    timeout = min(redraw_interval, Duration.from_ms(view.silent_at - now))
    _ = connection.wait_for_more_input_or(never_woken, timeout, () => false)
  }
}

// Nothing is shown as open meanwhile, so on a slow link this may take as long as lines keep coming.
fn read_snapshot(edit connection: listener.Connection) -> Snapshot {
  (number, count) = wire.parse_snapshot_head(connection.read_line(max_line_size))
    else fail Garbled {}
  var areas = Map<Name, Status>()
  for _ in 0..count {
    notice = wire.parse_area(connection.read_line(max_line_size)) else fail Garbled {}
    if areas.has(notice.area) { fail Garbled {} }
    areas[notice.area] = notice.status
  }

  Snapshot { number, areas }
}

// Gives the view each whole line that has arrived. It doesn't wait.
fn receive_buffered(edit connection: listener.Connection, edit view: View, now: Millis) {
  while connection.buffered().find('\n') is some(end) {
    view.receive(wire.parse_message(connection.buffered()[..end]) else fail Garbled {}, now)
    connection.skip(end + 1)
  }

  if connection.buffered_size() > max_line_size { fail Garbled {} }
}
