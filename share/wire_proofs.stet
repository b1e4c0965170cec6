// Every line that the server writes is read back whole.
part of wire

pub proof fn head_line_is_whole(number: Number, count: Size) {
  claim is_one_line(head_line(number, count))

  number_reads_back(number, 0)
  number_reads_back(count, 0)
}

pub proof fn area_line_is_whole(area: Name, status: Status) {
  claim is_one_line(area_line(area, status))

  words_are_short(area, status)
}

pub proof fn message_line_is_whole(message: Message) {
  claim is_one_line(message_line(message))

  if message is :update(number, notice) {
    number_reads_back(number, 0)
    words_are_short(notice.area, notice.status)
  }

  if message is :heartbeat(latest, sent) {
    number_reads_back(latest, 0)
    number_reads_back(sent, 0)
  }
}

proof fn words_are_short(area: Name, status: Status) {
  claim is_one_line(notice_words(area, status)) and notice_words(area, status).size <= 300

  if status is :closed(reason) { areas.has_no_line_break(reason) }
}

// A reader that has got to the start of a line gets that line next.
pub proof fn reads_the_line(done: [u8], got: [u8], had_crlf: Bool, line: [u8], rest: [u8]) {
  spec ending = if had_crlf { "\r\n" } else { "\n" }
  claim if is_one_line(line)
      and not got.has('\n')
      and (done + got + ending).is_prefix_of(done + line + "\n" + rest) {
    got == line and not had_crlf
  }
}

// After the snapshot, whatever lies between two line breaks is one of the messages.
pub proof fn line_is_a_message(start: [u8], messages: [Message], done: [u8], line: [u8]) {
  decreases messages.size
  claim if done.size >= start.size
      and done.last() == some('\n')
      and not line.has('\n')
      and (done + line + "\n").is_prefix_of(start + messages_text(messages)) {
    any message in messages { line == message_line(message) }
  }

  if messages.size > 0 {
    first = message_line(messages[0])
    message_line_is_whole(messages[0])
    prove messages_text(messages) == first + "\n" + messages_text(messages[1..])
    line_is_a_message(start + first + "\n", messages[1..], done, line)
  }
}
