// Closures that an official has entered, but the disk hasn't taken.
//
// Boats are only sent what's saved, so with a full or hung disk they would go on showing such an
// area as open. The feed stops its heartbeats instead. This is kept outside the store because it
// matters only when the store doesn't work.
//
// Commands that overlap may be saved in either order. So every closure is noted, even of an area
// that's closed now, and no command that overlaps a closure can take it off the list.
import /share/areas { Name }
import ./state { Command, State }

const longest_normal_save = 2s

pub shared port Unsaved = Closures { begin, note_saved, note_refused, give_up, any_overdue }

// Commands get these in the order in which they're entered.
pub type Ticket = Int

data Closure { area: Name, entered_at: MonotonicTime }

pub type Closures {
  next_ticket: Ticket = 0,
  saving: Map<Ticket, Closure> = Map(),
  failed: Map<Name, Ticket> = Map(),  // Each has the first ticket that came after the failure.
}
  claim every ticket, _ in @saving { ticket < @next_ticket }

pub fn new() -> Closures { Closures {} }

pub fn Closures.begin(edit self, command: Command, now: MonotonicTime) -> Ticket {
  claim result == old @next_ticket and @next_ticket > result
  claim if command is :close(area, _) { @saving.get(result) == Closure { area, entered_at: now } }
  claim @keeps_others(old self, result) and identical(@failed, old @failed)

  ticket = @next_ticket
  @next_ticket += 1
  if command is :close(area, _) { @saving[ticket] = Closure { area, entered_at: now } }
  ticket
}

pub fn Closures.note_saved(edit self, ticket: Ticket, area: Name) {
  claim not @saving.has(ticket) and @keeps_others(old self, ticket)

  // A closure that failed is only replaced by a notice for its area that was entered afterward.
  claim every other, first_after in old @failed {
    @failed.get(other) == if other == area and ticket >= first_after { none } else { first_after }
  }

  @saving.swap_remove(ticket)
  if @failed.get(area) is some(first_after) and ticket >= first_after { @failed.swap_remove(area) }
}

pub fn Closures.note_refused(edit self, ticket: Ticket) {
  claim not @saving.has(ticket) and @keeps_others(old self, ticket)
  claim identical(@failed, old @failed)

  @saving.swap_remove(ticket)
}

// This does nothing if the command was saved or refused.
pub fn Closures.give_up(edit self, ticket: Ticket) {
  claim not @saving.has(ticket) and @keeps_others(old self, ticket)
  claim every area: Name {
    @failed.get(area)
      == if (old @saving).get(ticket)?.area == area {
        some(@next_ticket)
      } else {
        (old @failed).get(area)
      }
  }

  if @saving.swap_remove(ticket) is some(closure) { @failed[closure.area] = @next_ticket }
}

// Returns whether an area is open in `state`, though its closure has failed or is taking too long.
pub fn Closures.any_overdue(self, state: State, now: MonotonicTime) -> Bool {
  claim result
    == ((any area, _ in @failed { state.status(area) is some(:open) })
      or any _, closure in @saving {
        state.status(closure.area) is some(:open) and now - closure.entered_at > 2s
      })

  @failed.any((area, _) => state.is_open(area))
    or @saving.any((_, it) => now - it.entered_at > longest_normal_save and state.is_open(it.area))
}

// Every other command's closure is still being waited for, and no ticket will be given twice.
spec fn Closures.keeps_others(self, before: Closures, ticket: Ticket) -> Bool {
  @next_ticket >= before.next_ticket and every other: Ticket {
    other == ticket or @saving.get(other) == before.saving.get(other)
  }
}
