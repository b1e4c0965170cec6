// The feed's messages, and the lines of text that carry them. README.md has an example.
import ./areas { Name, Notice, Number, Reason, Status, max_areas }

pub const heartbeat_interval = 5s

// Milliseconds since a connection began. The limit is thousands of years.
pub type Millis = Int where 0 <= it <= 1 << 48

// Every area's status, just after the notice with this number.
pub data Snapshot { number: Number, areas: Map<Name, Status> }

// What follows the snapshot. A heartbeat says when it was sent, so that a boat can tell a recent
// one from one that was held up.
pub type Message = update(number: Number, notice: Notice) | heartbeat(latest: Number, sent: Millis)

pub fn Snapshot.lines(self) -> Text {
  var text = "SNAPSHOT {@number} {@areas.size}\n"
  for area, status in @areas { text.add("AREA {area} {status_words(status)}\n") }

  text
}

pub fn Message.line(self) -> Text {
  match self {
    :update(number, notice) => "UPDATE {number} {notice.area} {status_words(notice.status)}\n"
    :heartbeat(latest, sent) => "HEARTBEAT {latest} {sent}\n"
  }
}

fn status_words(status: Status) -> Text {
  match status {
    :open => "OPEN"
    :closed(reason) => if reason.is_empty() { "CLOSED" } else { "CLOSED {reason}" }
  }
}

// ## Reading
// Each of these takes a line without its line break, and returns none if it isn't of that kind.

pub const max_line_size = 512

// Returns the snapshot's number, and how many lines of areas follow.
pub fn parse_snapshot_head(line: [u8]) -> (Number, Size)? {
  ["SNAPSHOT", number, count] = (try line.utf8()).split(' ').list() else return none
  area_count = try count.parse_digits(10)
  if area_count > max_areas { return none }
  (try parse_number(number), area_count)
}

pub fn parse_area(line: [u8]) -> Notice? {
  parse_notice(try (try line.utf8()).strip_prefix("AREA "))
}

pub fn parse_message(line: [u8]) -> Message? {
  (kind, fields) = (try line.utf8()).cut(' ')
  (number, rest) = (try fields).cut(' ')
  match kind {
    "UPDATE" => :update(try parse_number(number), try parse_notice(try rest))
    "HEARTBEAT" => :heartbeat(try parse_number(number), try Millis.of(try parse_number(try rest)))
    else => none
  }
}

fn parse_number(text: Str) -> Number? { Number.of(try text.parse_digits(10)) }

fn parse_notice(text: Str) -> Notice? {
  (area, words) = text.cut(' ')
  (word, reason) = (try words).cut(' ')
  status: Status = match word {
    "OPEN" if reason is none => :open
    "CLOSED" => :closed(try Reason.of(reason else ""))
    else => return none
  }

  Notice { area: try Name.of(area), status }
}
