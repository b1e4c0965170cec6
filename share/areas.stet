// Growing areas, and the notices that close and reopen them.

// The spec gives no sizes, so these are meant to be generous.
pub const max_areas = 2_000
const max_name_size = 64
const max_cause_size = 20
const max_reason_size = 200

const name_bytes = ascii_set_where(c => c is 'a'..='z' | '0'..='9' | '-' | '.')

// A name has no capitals, so that nobody closes "Samish" and leaves "samish" open.
pub type Name = Text
  where 1 <= it.size <= max_name_size and it.bytes.all(byte => name_bytes.has(byte)),
    "a name is 1 to 64 lower-case letters, digits, hyphens and dots"

// What an area is closed for. Each cause is lifted by itself.
pub type Cause = Text
  where 1 <= it.size <= max_cause_size and it.bytes.all(byte => name_bytes.has(byte)),
    "a cause is 1 to 20 lower-case letters, digits, hyphens and dots"

// A reason may be empty. It can't break a line of the feed, or control a boat's terminal.
pub type Reason = Text
  where it.size <= max_reason_size and is_printable(it),
    "a reason is at most 200 bytes, with no control characters"

fn is_printable(text: Str) -> Bool {
  text.char_list().all(c => c >= ' ' and not c.is_unsafe_to_print())
}

pub type Status = open | closed(Reason)

pub data Notice { area: Name, status: Status }

// Notices are numbered from 1, so 0 means that there has been none.
pub type Number = Int where 0 <= it

pub proof fn has_no_line_break(reason: Reason) {
  claim not reason.bytes.has('\n') and not reason.bytes.has('\r')
}
