// The feed's messages, and the lines of text that carry them. README.md has an example.
import ./areas { Name, Notice, Number, Status }

pub const heartbeat_interval = 5s

// Milliseconds since a connection began. The limit is thousands of years.
pub type Millis = Int where 0 <= it <= 1 << 48

// Every area's status, just after the notice with this number.
pub data Snapshot { number: Number, areas: Map<Name, Status> }

// What follows the snapshot. A heartbeat says when it was sent, so that a boat can tell a recent
// one from one that was held up.
pub type Message = update(number: Number, notice: Notice) | heartbeat(latest: Number, sent: Millis)

pub fn Snapshot.lines(self) -> Text {
  var text = "SNAPSHOT {@number} {@areas.size}\n"
  for area, status in @areas { text.add("AREA {area} {status_words(status)}\n") }

  text
}

pub fn Message.line(self) -> Text {
  match self {
    :update(number, notice) => "UPDATE {number} {notice.area} {status_words(notice.status)}\n"
    :heartbeat(latest, sent) => "HEARTBEAT {latest} {sent}\n"
  }
}

fn status_words(status: Status) -> Text {
  match status {
    :open => "OPEN"
    :closed(reason) => if reason.is_empty() { "CLOSED" } else { "CLOSED {reason}" }
  }
}
