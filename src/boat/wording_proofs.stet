// Why a board says OPEN only where the view does. Nothing here runs.
part of wording

// No line of it begins with OPEN, except that of an area which the view calls open.
pub spec fn opens_only(text: [u8], view: View, now: Millis) -> Bool {
  every line in text.parts('\n') {
    if line.starts_with("OPEN") {
      any area: Name { line == "OPEN     " + area and view.sign(area, now) is :open }
    }
  }
}

pub spec fn row_words(area: Name, sign: Sign) -> [u8] {
  match sign {
    :open => "OPEN     " + area
    :closed(reason) => "CLOSED   " + area + if reason.size == 0 { "" } else { ": " + reason }
    :unknown => "UNKNOWN  " + area
  }
}

spec fn rows_text(view: View, areas: [Name], now: Millis) -> [u8] {
  areas.flat_map(area => row_words(area, view.sign(area, now)) + "\n")
}

// No name or reason can start a line of its own.
proof fn rows_are_lines(view: View, names: [Name], now: Millis, rest: [u8]) {
  claim (rows_text(view, names, now) + rest).parts('\n')
    == names.map(area => row_words(area, view.sign(area, now))) + rest.parts('\n')

  if names.size > 0 {
    sign = view.sign(names[0], now)
    if sign is :closed(reason) { has_no_line_break(reason) }
    rows_are_lines(view, names[1..], now, rest)
    parts_join(row_words(names[0], sign), '\n', rows_text(view, names[1..], now) + rest)
  }
}
