fn only_line(text: Str) -> Str {
  [line] = text.lines() else panic("it isn't one line")
  expect line.size <= max_line_size
  line
}

test "a message is read as it was written" (message: Message) {
  expect parse_message(only_line(message.line())) == message
}

test "the longest message, and a reason that looks like a status, are read as they were written" {
  reason = each("x".repeat(200), "OPEN", " OPEN ", "é  é")
  notice = Notice { area: Name("x".repeat(64)), status: :closed(Reason(reason)) }
  message = Message.update(Int.max_value(), notice)
  expect parse_message(only_line(message.line())) == message
}

test "a snapshot is read as it was written" (number: Number, notices: List<Notice>) {
  areas = Map.of(notices, notice => (notice.area, notice.status))
  text = Snapshot { number, areas }.lines()
  lines = text.lines()
  expect parse_snapshot_head(lines[0]) == (number, areas.size)
  expect lines[1..].map(line => parse_area(line))
    == areas.map((area, status) => some(Notice { area, status }))
}

test "a malformed line is refused" {
  line = each(
    "",
    "UPDATE 1 samish",
    "UPDATE 1 samish OPE",
    "UPDATE 1 samish OPEN no more",
    "UPDATE -1 samish OPEN",
    "UPDATE 9223372036854775808 samish OPEN",
    "UPDATE 1 samish CLOSED \u{1b}[2J",
    "HEARTBEAT 1",
    "HEARTBEAT 1 2 3",
    "HEARTBEAT 1 9223372036854775807",
    "SNAPSHOT 1 2001",
    "AREA Samish OPEN",
  )
  expect parse_message(line) is none
  expect parse_snapshot_head(line) is none and parse_area(line) is none
}

test "no line makes a reader panic" (line: List<u8>) {
  for start in ["", "UPDATE 1 ", "HEARTBEAT ", "SNAPSHOT ", "AREA "] {
    whole = concat([start, line])
    _ = (parse_message(whole), parse_snapshot_head(whole), parse_area(whole))
  }
}
