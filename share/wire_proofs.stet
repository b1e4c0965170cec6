// Every line that the server writes is read back whole.
part of wire

pub proof fn head_line_is_whole(number: Number, count: Size) {
  claim is_one_line(head_line(number, count))

  number_reads_back(number, 0)
  number_reads_back(count, 0)
}

pub proof fn area_line_is_whole(area: Name, status: Status) {
  claim is_one_line(area_line(area, status))

  words_are_short(area, status)
}

pub proof fn message_line_is_whole(message: Message) {
  claim is_one_line(message_line(message))

  if message is :update(number, notice) {
    number_reads_back(number, 0)
    words_are_short(notice.area, notice.status)
  }

  if message is :heartbeat(latest, sent) {
    number_reads_back(latest, 0)
    number_reads_back(sent, 0)
  }
}

proof fn words_are_short(area: Name, status: Status) {
  claim is_one_line(notice_words(area, status)) and notice_words(area, status).size <= 300

  if status is :closed(reason) { areas.has_no_line_break(reason) }
}
