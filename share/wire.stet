// The feed's messages, and the lines of text that carry them. README.md has an example.
part wire_proofs

import ./areas { Name, Notice, Number, Reason, Status, max_areas }

pub const heartbeat_interval = 5s

// Milliseconds since a connection began. The limit is thousands of years.
pub type Millis = Int where 0 <= it <= 1 << 48

// Every area's status, just after the notice with this number.
pub data Snapshot { number: Number, areas: Map<Name, Status> }

// What follows the snapshot. A heartbeat says when it was sent, so that a boat can tell a recent
// one from one that was held up.
pub type Message = update(number: Number, notice: Notice) | heartbeat(latest: Number, sent: Millis)

// ## The format
// This is what claims go by. Each line is given without its line break.

pub spec fn head_line(number: Int, count: Int) -> [u8] {
  "SNAPSHOT " + decimal(number) + " " + decimal(count)
}

pub spec fn area_line(area: Name, status: Status) -> [u8] { "AREA " + notice_words(area, status) }

pub spec fn message_line(message: Message) -> [u8] {
  match message {
    :update(number, notice) => {
      "UPDATE " + decimal(number) + " " + notice_words(notice.area, notice.status)
    }
    :heartbeat(latest, sent) => "HEARTBEAT " + decimal(latest) + " " + decimal(sent)
  }
}

spec fn notice_words(area: Name, status: Status) -> [u8] {
  match status {
    :open => area + " OPEN"
    :closed(reason) => if reason.size == 0 { area + " CLOSED" } else { area + " CLOSED " + reason }
  }
}

pub spec fn areas_text(entries: [MapEntry<Name, Status>]) -> [u8] {
  entries.flat_map(entry => area_line(entry.key, entry.value) + "\n")
}

pub spec fn snapshot_text(snapshot: Snapshot) -> [u8] {
  head_line(snapshot.number, snapshot.areas.size) + "\n" + areas_text(snapshot.areas.entry_list())
}

pub spec fn messages_text(messages: [Message]) -> [u8] {
  messages.flat_map(message => message_line(message) + "\n")
}

// A reader gets such a line back whole, and takes no part of it for another.
pub spec fn is_one_line(line: [u8]) -> Bool {
  is_utf8(line) and line.size <= max_line_size and not line.has('\n') and not line.has('\r')
}

// ## Writing

pub fn Snapshot.lines(self) -> Text {
  claim result == snapshot_text(self)

  var text = "SNAPSHOT {@number} {@areas.size}\n"
  spec var done = 0
  for area, status in @areas {
    invariant text
      == head_line(@number, @areas.size) + "\n" + areas_text(@areas.entry_list()[..done])

    text.add("AREA {area} {status_words(status)}\n")
    spec done += 1
  }

  text
}

pub fn Message.line(self) -> Text {
  claim result == message_line(self) + "\n"

  match self {
    :update(number, notice) => "UPDATE {number} {notice.area} {status_words(notice.status)}\n"
    :heartbeat(latest, sent) => "HEARTBEAT {latest} {sent}\n"
  }
}

pub fn lines(messages: [Message]) -> Text {
  claim result == messages_text(messages)

  var text = ""
  for message in messages { text.add(message.line()) }

  text
}

fn status_words(status: Status) -> Text {
  match status {
    :open => "OPEN"
    :closed(reason) => if reason.is_empty() { "CLOSED" } else { "CLOSED {reason}" }
  }
}

// ## Reading
// Each of these takes a line without its line break, and returns none if it isn't of that kind.

pub const max_line_size = 512

// Returns the snapshot's number, and how many lines of areas follow.
pub fn parse_snapshot_head(line: [u8]) -> (Number, Size)? {
  claim every number: Number, count: Size {
    if line == head_line(number, count) {
      result == if count <= max_areas { some((number, count)) } else { none }
    }
  }

  ["SNAPSHOT", number, count] = (try line.utf8()).split(' ').list() else return none
  area_count = try count.parse_digits(10)
  if area_count > max_areas { return none }
  (try parse_number(number), area_count)
}

pub fn parse_area(line: [u8]) -> Notice? {
  claim every notice: Notice {
    if line == area_line(notice.area, notice.status) { result == notice }
  } by {
    area_line_is_whole(notice.area, notice.status)
  }

  parse_notice(try (try line.utf8()).strip_prefix("AREA "))
}

pub fn parse_message(line: [u8]) -> Message? {
  claim every message: Message {
    if line == message_line(message) { result == message }
  } by {
    message_line_is_whole(message)
  }

  (kind, fields) = (try line.utf8()).cut(' ')
  (number, rest) = (try fields).cut(' ')
  match kind {
    "UPDATE" => :update(try parse_number(number), try parse_notice(try rest))
    "HEARTBEAT" => :heartbeat(try parse_number(number), try Millis.of(try parse_number(try rest)))
    else => none
  }
}

fn parse_number(text: Str) -> Number? {
  claim every number: Number {
    if text == decimal(number) { result == number }
  }

  Number.of(try text.parse_digits(10))
}

fn parse_notice(text: Str) -> Notice? {
  claim every notice: Notice {
    if text == notice_words(notice.area, notice.status) { result == notice }
  }

  (area, words) = text.cut(' ')
  (word, reason) = (try words).cut(' ')
  status: Status = match word {
    "OPEN" if reason is none => :open
    "CLOSED" => :closed(try Reason.of(reason else ""))
    else => return none
  }

  Notice { area: try Name.of(area), status }
}
