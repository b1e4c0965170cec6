// The board that the crew reads.
import unix
import /share/areas { Name }
import /share/wire { Millis }
import ./view { View }

const clear_terminal = "\u{1b}[H\u{1b}[J"

pub type Board {
  chosen: List<Name>,  // If this is empty, the board shows every area.
  is_terminal: Bool,
  shown: Text = "",
}

pub fn Board.new(take chosen: List<Name>) -> Board {
  Board { chosen, is_terminal: Terminal.is_terminal(:output) }
}

// A pipe gets a new board at each change. A terminal's is redrawn every time, so that its clock
// shows the crew if the program has frozen.
pub fn Board.show(edit self, view: View, now: Millis) {
  text = render(view, @chosen, now)
  if text == @shown and not @is_terminal { return }

  start = if @is_terminal { clear_terminal } else { "" }
  date = "{Clock.now()}"
  Console.print("{start}{text}  {date.cut('.').0}Z\n")  // That leaves out the fraction of a second.
  @shown = text
}

// The heading comes last, so that it stays in sight when the areas don't all fit.
fn render(view: View, chosen: [Name], now: Millis) -> Text {
  var text = ""
  for area in if chosen.is_empty() { view.areas.keys().sorted() } else { copy chosen } {
    text.add(match view.sign(area, now) {
      :open => "OPEN     {area}\n"
      :closed(reason) if reason.is_empty() => "CLOSED   {area}\n"
      :closed(reason) => "CLOSED   {area}: {reason}\n"
      :unknown => "UNKNOWN  {area}\n"
    })
  }

  text + "-- {condition(view, now)} --"
}

fn condition(view: View, now: Millis) -> Text {
  match view.trouble {
    some(:gap) => "NOT CURRENT: an update was missed"
    some(:silence) => "NOT CURRENT: no recent heartbeat"
    some(:disconnected) => "NOT CURRENT: not connected"
    none if view.is_live(now) => "current, at update {view.number}"
    none => "NOT CURRENT: waiting for a heartbeat"
  }
}
