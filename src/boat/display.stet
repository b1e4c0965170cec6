// Works out what to send a terminal so that it shows a board.
//
// A slow terminal can't take a whole board each second, and the system would queue them for it. So
// most draws send only the lines that have changed. Those go wrong if something else has moved the
// lines, as Enter does by scrolling, so the rest are drawn again too, but seldom.
import ./pages { Screen }

const clear_terminal = "\u{1b}[H\u{1b}[J"
const erase_rest_of_row = "\u{1b}[K"
const erase_below = "\u{1b}[J"
const to_alternate_screen = "\u{1b}[?1049h"
pub const to_normal_screen = "\u{1b}[?1049l"

// Only a resize, a new page or a failed write brings a whole board sooner than this after the last.
const rest_after_whole = 10s

// Rows are counted from 1.
data Line { row: Int, text: Text }

fn Line.says_open(self) -> Bool { @text.starts_with("OPEN") }

pub type Frame { screen: Screen, page_number: Int, lines: List<Line>, cursor_row: Int }

// Each line gets the most rows that it could wrap onto, so that its place is known.
pub fn Frame.new(screen: Screen, page_number: Int, board: Str) -> Frame {
  claim result.lines.map(line => line.text) == board.lines()

  var lines = List<Line>(), row = 1
  for text in board.lines() {
    lines.push(Line { row, text })
    row += max(1, screen.height_of(text.size))
  }

  Frame { screen, page_number, lines, cursor_row: row }
}

// If it doesn't, drawing it scrolls the screen, and no line's place is known.
fn Frame.fits(self) -> Bool { @cursor_row <= @screen.rows }

pub type Display {
  is_on_alternate_screen: Bool = false,
  pub readonly drawn: Frame? = none,  // This is none if there's no telling what the screen has.
  resting_until: MonotonicTime,
  has_withdrawn_open: Bool = false,  // An OPEN line has gone since the last whole board.
  touch_ups: Int = 0,
}

pub fn Display.new(now: MonotonicTime) -> Display { Display { resting_until: now } }

pub fn Display.forget(edit self) { @drawn = none }

// Returns what to write, and takes it as written.
pub fn Display.draw(edit self, take frame: Frame, now: MonotonicTime) -> Text {
  claim @drawn == some(old frame)

  // It draws no line but this frame's, and all of them unless it knows what the screen has.
  claim before Line.in_place(line, _) { (old frame).lines.has(line) }
  claim before Display.draw_whole(_, whole, _) { whole == old frame }
  claim last Display.draw_whole returned result
    or (old @drawn is some(known) and known.screen == (old frame).screen)

  before = @drawn else return @draw_whole(frame, now)
  is_same_layout = frame.screen == before.screen and frame.page_number == before.page_number
  if not (is_same_layout and frame.fits() and before.fits()) { return @draw_whole(frame, now) }

  // If the lines have been moved, only a whole board is sure to leave no copy of an OPEN one.
  is_rested = now >= @resting_until
  if withdraws_open(before, frame) { @has_withdrawn_open = true }
  if is_rested and @has_withdrawn_open { return @draw_whole(frame, now) }

  changed = frame.lines.filter(line => not before.lines.has(line))
  var text = changed.map(line => line.in_place(frame.screen)).join("")

  // When only the heading has changed, there's time to draw one more row again. They take turns.
  if is_rested and changed.size == 1 {
    text.add(frame.touch_up(@touch_ups % frame.screen.rows + 1))
    @touch_ups += 1
  }

  text.add(to_row(frame.cursor_row))
  if frame.cursor_row < before.cursor_row { text.add(erase_below) }
  @drawn = frame
  text
}

fn withdraws_open(before: Frame, after: Frame) -> Bool {
  before.lines.any(line => line.says_open() and after.lines.all(other => other.text != line.text))
}

// A terminal's normal screen keeps what scrolls off it, where an old board would go on saying OPEN.
// So boards are drawn on its alternate screen, which keeps nothing.
fn Display.draw_whole(edit self, take frame: Frame, now: MonotonicTime) -> Text {
  var text = "{if @is_on_alternate_screen { "" } else { to_alternate_screen }}{clear_terminal}"
  for line in frame.lines {
    if frame.fits() and line.text.size > frame.screen.columns {
      text.add(line.text + to_row(line.row + frame.screen.height_of(line.text.size)))
    } else {
      text.add("{line.text}\n")
    }
  }

  self = Display {
    is_on_alternate_screen: true,
    drawn: frame,
    resting_until: now + rest_after_whole,
  }

  text
}

fn Frame.touch_up(self, row: Int) -> Text {
  if row >= @cursor_row { return to_row(row) + erase_rest_of_row }
  @lines.first_where(line => line.row == row).map(line => line.in_place(@screen)) else ""
}

// Erasing last doesn't flicker. But it would take the end off a line that fills its row, and would
// let OPEN stand for a moment before another area's name.
fn Line.in_place(self, screen: Screen) -> Text {
  if @text.size < screen.columns and not @says_open() {
    return "{to_row(@row)}{@text}{erase_rest_of_row}"
  }

  var erasing = ""
  for row in reverse @row..@row + screen.height_of(@text.size) {
    erasing.add(to_row(row) + erase_rest_of_row)
  }

  erasing + @text
}

fn to_row(row: Int) -> Text { "\u{1b}[{row};1H" }
