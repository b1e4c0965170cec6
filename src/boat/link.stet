// Follows the feed, and connects again for a fresh snapshot whenever it can't be trusted.
part link_proofs

import backoff
import net
import settings
import system
import tasks
import server/listener
import /share/areas { Name, Status }
import /share/history { Feed }
import /share/wire { Millis, Snapshot, max_line_size }
import ./board { Board }
import ./ending
import ./stopwatch { Stopwatch }
import ./view { View, fresh_for_ms }

const redraw_interval = 1s
const never_woken = tasks.Notify.new()

type Garbled {}

Garbled is Shown {
  fn text(self) -> LogLine { "the server sent something that isn't part of the feed" }
}

// Runs until it's canceled, and leaves nothing shown as open.
pub fn follow(server: settings.Peer, edit board: Board) {
  // Whenever it isn't following a connection, the last board that it drew has nothing open.
  claim before follow_until_trouble(_, _, _, _) { shows_trouble() }
  claim before while_ticking(_, view, _) { view.trouble is not none and shows_trouble() }
  claim shows_trouble()

  var view = View.before_connecting()
  var retries = backoff.Backoff.new(system.no_limit, first_delay: 500ms, max_delay: 10s)
  board.show(view, 0)
  loop {
    follow_until_trouble(server, edit view, edit board, edit retries) catch e {
      view.disconnect()
      board.show(view, 0)  // With trouble, the time makes no difference.
      if not tasks.is_canceled() { board.report("no feed: {e}") }
    }

    if not while_ticking(edit board, view, () => retries.wait()) { break }
  }

  // This comes first, since a second Ctrl-C doesn't wait for the last board.
  board.say_stopped()

  // Nothing is written once the task has been canceled.
  tasks.uncanceled(ending.time_for_last_board, () => board.show(view, 0))
}

// Redraws the board while it waits for `work`, so that a terminal's time ticks without a feed too.
fn while_ticking<R: Any, E>(edit board: Board, view: View, work: fn() -> R fails E) -> R fails E {
  tasks.cancel_when_with(
    edit board,
    work,
    lent => loop {
      lent.show(view, 0)
      if tasks.sleep(redraw_interval) is not :woke { return }
    },
  )
}

spec fn shows_trouble() -> Bool {
  last Board.show(_, shown, _) returned _ and shown.trouble is not none
}

fn follow_until_trouble(
  server: settings.Peer,
  edit view: View,
  edit board: Board,
  edit retries: backoff.Backoff,
) {
  proved require view.trouble is not none
  claim if succeeds { view.trouble is not none and shows_trouble() }

  // A board that may have something open is drawn from what this connection has brought, by the
  // latest reading of the clock.
  claim before Board.show(_, shown, now) {
    shown.trouble is not none
      or (last Stopwatch.read returned now
        and last receive_buffered(connection, _, _) returned _
        and is_made_from(shown, connection.consumed))
  }

  // The stopwatch starts before connecting, so that the server's count starts after ours.
  claim before net.connect(_, _) { Stopwatch.start called }
  claim Stopwatch.start.calls.size <= 1

  var stopwatch = Stopwatch.start()
  socket = while_ticking(edit board, view, () => net.connect(server.host, server.port))
  var connection = listener.wrap_outgoing(socket.id(), Duration.from_ms(fresh_for_ms))
  snapshot = while_ticking(edit board, view, () => read_snapshot(edit connection))
  view = View(snapshot, stopwatch.read())
  loop {
    invariant is_made_from(view, connection.consumed)

    now = stopwatch.read()
    receive_buffered(edit connection, edit view, now)
    view.notice_silence(now)
    board.show(view, now)
    if view.trouble is not none { return }
    if view.is_live(now) { retries.reset() }

    timeout = min(redraw_interval, Duration.from_ms(view.silent_at - now))
    _ = connection.wait_for_more_input_or(never_woken, timeout, () => false)
  }
}

// The bytes are whole lines. If they're the start of a true feed, then they take in its snapshot,
// and the view is true to it.
pub spec fn is_made_from(view: View, bytes: [u8]) -> Bool {
  bytes.last() == some('\n') and every feed: Feed {
    if feed.is_true() and bytes.is_prefix_of(feed.text()) {
      bytes.size >= wire.snapshot_text(feed.snapshot).size and view.is_true_to(feed)
    }
  }
}

// Nothing is shown as open meanwhile, so on a slow link this may take as long as lines keep coming.
fn read_snapshot(edit connection: listener.Connection) -> Snapshot {
  proved require connection.consumed.is_empty() and not connection.needs_crlf()
  claim if succeeds { connection.consumed.last() == some('\n') }
  claim every feed: Feed {
    if succeeds and connection.consumed.is_prefix_of(feed.text()) {
      result == feed.snapshot and connection.consumed == wire.snapshot_text(feed.snapshot)
    }
  }

  head = connection.read_line(max_line_size)
  proof head_comes_first(head, connection.had_crlf)
  (number, count) = wire.parse_snapshot_head(head) else fail Garbled {}
  var areas = Map<Name, Status>()
  for done in 0..count {
    invariant not connection.needs_crlf() and areas.size == done
    invariant is_partway(connection.consumed, number, count, areas)

    spec earlier = connection.consumed
    line = connection.read_line(max_line_size)
    proof area_comes_next(earlier, number, count, areas, line, connection.had_crlf)
    notice = wire.parse_area(line) else fail Garbled {}
    if areas.has(notice.area) { fail Garbled {} }
    areas[notice.area] = notice.status
  }

  Snapshot { number, areas }
}

// Gives the view each whole line that has arrived. It doesn't wait.
fn receive_buffered(edit connection: listener.Connection, edit view: View, now: Millis) {
  proved require is_made_from(view, connection.consumed)
  claim if succeeds { is_made_from(view, connection.consumed) }
  claim if succeeds { not connection.buffered().has('\n') }

  while connection.buffered().find('\n') is some(end) {
    invariant is_made_from(view, connection.consumed)

    proof message_comes_next(connection.consumed, connection.buffered()[..end])
    view.receive(wire.parse_message(connection.buffered()[..end]) else fail Garbled {}, now)
    connection.skip(end + 1)
  }

  if connection.buffered_size() > max_line_size { fail Garbled {} }
}
