// What a board says.
part wording_proofs

import /share/areas { Name, has_no_line_break }
import /share/wire { Millis }
import ./view { Sign, View }

pub const max_heading_size = 66  // This includes the time.

// The heading comes last, so that it stays in sight even on a terminal that's too small for a line.
pub fn render(view: View, areas: [Name], now: Millis) -> Text {
  claim opens_only(result, view, now)

  // Each area has its line.
  claim every area: Name {
    if areas.has(area) {
      result.bytes.parts('\n').has(row_words(area, view.sign(area, now)))
    }
  }

  var text = ""
  for done, area in areas {
    invariant text == rows_text(view, areas[..done], now)

    text.add(row(area, view.sign(area, now)))
  }

  heading = "-- {condition(view, now)} --"
  proof rows_are_lines(view, areas, now, heading)
  text + heading
}

pub fn row(area: Name, sign: Sign) -> Text {
  claim result == row_words(area, sign) + "\n"

  match sign {
    :open => "OPEN     {area}\n"
    :closed(reason) if reason.is_empty() => "CLOSED   {area}\n"
    :closed(reason) => "CLOSED   {area}: {reason}\n"
    :unknown => "UNKNOWN  {area}\n"
  }
}

fn condition(view: View, now: Millis) -> Text {
  claim not result.has('\n')
  claim result.starts_with("current") == view.is_live(now)

  match view.trouble {
    some(:gap) => "NOT CURRENT: an update was missed"
    some(:silence) => "NOT CURRENT: no recent heartbeat"
    some(:disconnected) => "NOT CURRENT: not connected"
    none if view.is_live(now) => "current, at update {view.number}"
    none => "NOT CURRENT: waiting for a heartbeat"
  }
}

// This leaves out the fraction of a second.
pub fn time_words(date: Moment) -> Text { "  {"{date}".cut('.').0}Z\n" }
