// Why each line that the boat reads is the one that it expects. Nothing here runs.
part of link

// If the bytes are the start of a feed, they're its snapshot's head and these first areas.
spec fn is_partway(bytes: [u8], number: Int, count: Int, areas: Map<Name, Status>) -> Bool {
  bytes.last() == some('\n') and every feed: Feed {
    if bytes.is_prefix_of(feed.text()) {
      number == feed.snapshot.number
        and count == feed.snapshot.areas.size
        and areas.entry_list().is_prefix_of(feed.snapshot.areas.entry_list())
        and bytes == wire.head_line(number, count) + "\n" + wire.areas_text(areas.entry_list())
    }
  }
}

proof fn head_comes_first(line: [u8], had_crlf: Bool) {
  require not line.has('\n')
  claim every feed: Feed {
    if (line + listener.line_ending(had_crlf)).is_prefix_of(feed.text()) {
      line == wire.head_line(feed.snapshot.number, feed.snapshot.areas.size) and not had_crlf
    }
  } by {
    snapshot = feed.snapshot
    head = wire.head_line(snapshot.number, snapshot.areas.size)
    rest = wire.areas_text(snapshot.areas.entry_list()) + wire.messages_text(feed.messages)
    wire.head_line_is_whole(snapshot.number, snapshot.areas.size)
    wire.reads_the_line([], line, had_crlf, head, rest)
  }
}

proof fn area_comes_next(
  done: [u8],
  number: Int,
  count: Int,
  areas: Map<Name, Status>,
  line: [u8],
  had_crlf: Bool,
) {
  require is_partway(done, number, count, areas), areas.size < count, not line.has('\n')
  claim every feed: Feed {
    if (done + line + listener.line_ending(had_crlf)).is_prefix_of(feed.text()) {
      done.is_prefix_of(feed.text())
        and feed.snapshot.areas.entry_list().get(areas.size) is some(entry)
        and line == wire.area_line(entry.key, entry.value)
        and not had_crlf
    }
  } by {
    entries = feed.snapshot.areas.entry_list()
    if entries.get(areas.size) is some(entry) {
      rest = wire.areas_text(entries[areas.size + 1..]) + wire.messages_text(feed.messages)
      wire.area_line_is_whole(entry.key, entry.value)
      wire.reads_the_line(done, line, had_crlf, wire.area_line(entry.key, entry.value), rest)
    }
  }
}

proof fn message_comes_next(done: [u8], line: [u8]) {
  require done.last() == some('\n'), not line.has('\n')
  claim every feed: Feed {
    if done.size >= wire.snapshot_text(feed.snapshot).size
        and (done + line + "\n").is_prefix_of(feed.text()) {
      any message in feed.messages { line == wire.message_line(message) }
    }
  } by {
    wire.line_is_a_message(wire.snapshot_text(feed.snapshot), feed.messages, done, line)
  }
}
