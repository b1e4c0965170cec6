// Splits a board that's too tall for its terminal into pages, which take turns.
import unix
import /share/areas { Name }

const time_per_page = 5s

pub data Screen { columns: Int where it >= 1, rows: Int }

pub fn Screen.measure() -> Screen {
  match Terminal.size(:output) {
    :ok(columns, rows) if columns >= 1 => Screen { columns, rows }
    else => Screen { columns: 80, rows: 24 }  // A serial line doesn't report a size.
  }
}

// The most rows that a line of this many bytes wraps onto. No character is wider than its bytes.
pub fn Screen.height_of(self, bytes: Size) -> Int { bytes.ceil_div(@columns) }

pub data Page { areas: List<Name>, number: Int, count: Int }

// Returns the page whose turn it is, where each has up to `room` rows of areas.
pub fn page_at(elapsed: Duration, areas: [Name], room: Int, height: fn(Name) -> Int) -> Page {
  pages = split(areas, room, height)
  index = (elapsed.ms() / time_per_page.ms()).floor_mod(pages.size)
  Page { areas: pages[index], number: index + 1, count: pages.size }
}

// An area that's taller than the room has a page to itself.
fn split(areas: [Name], room: Int, height: fn(Name) -> Int) -> List<List<Name>> {
  // No area is left out.
  claim result.size >= 1 and result.flat_map(page => page) == areas

  var pages = List<List<Name>>(), page = List<Name>(), used = 0
  for area in areas {
    needed = height(area)
    if used + needed > room and not page.is_empty() {
      pages.push(replace(edit page, []))
      used = 0
    }

    page.push(area)
    used += needed
  }

  pages + [page]
}

// This is empty if everything fits on one page.
pub fn Page.label(self) -> Text {
  if @count == 1 { "" } else { "page {@number} of {@count}" }
}
