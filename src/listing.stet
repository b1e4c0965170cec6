// The reply to LIST.
import time
import /share/areas { Cause, Name }
import ./area { Area, Closure }
import ./state { State }

// Lists the closures of one area, or of all: those that stand, and then those that failed.
pub fn reply(state: State, failures: [(Name, Cause)], only: Name?) -> Text {
  var lines = List<Text>()
  if only is some(name) {
    add_closures(edit lines, name, state.areas.get(name) else return "ERR no_such_area {name}\n")
  } else {
    for row in state.areas.all() { add_closures(edit lines, row.key(), row.value()) }
  }

  for (name, cause) in failures.sorted() {
    if only is none or only == name { lines.push("UNSAVED {name} {cause}\n") }
  }

  "OK {lines.size}\n{lines.join("")}"
}

fn add_closures(edit lines: List<Text>, name: Name, area: Area) {
  for cause in area.closures.keys().sorted() {
    lines.push(closure_line(name, cause, area.closures[cause]))
  }
}

fn closure_line(name: Name, cause: Cause, closure: Closure) -> Text {
  origin = match closure.origin {
    some(it) => "{as_one_word(it.official)} {time.format(it.at).cut('.').0}Z"
    none => "- -"
  }

  reason = if closure.reason.is_empty() { "" } else { " {closure.reason}" }
  "CLOSURE {name} {cause} {origin}{reason}\n"
}

// OFFICIALS allows a name such as "Ann Lee", which would pass for two parts of the line.
fn as_one_word(official: Str) -> Text {
  var word = ""
  for c in official.chars {
    if c == '%' or c.is_space() or c.is_unsafe_to_print() {
      word.add("{c}".percent_encode())
    } else {
      word.push_char(c)
    }
  }

  word
}

expect as_one_word("josé@health.example") == "josé@health.example"
expect as_one_word("Ann Lee\u{1b}%") == "Ann%20Lee%1B%25"
