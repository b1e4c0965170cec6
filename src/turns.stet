// The commands that are under way, and which of them have to wait for others.
//
// A lift is judged by the closures that have failed, and can't be called back once the store has
// it. So it takes turns with any command that could change which those are in its areas.
import tasks
import ./command { Command }

pub const turn_ended = tasks.Notify.new()

// Commands get these in the order in which they're entered.
pub type Ticket = Int

// A command that's waiting for its turn, or is being saved.
pub data Pending { command: Command, entered_at: MonotonicTime }

pub type Turns {
  pub readonly next_ticket: Ticket = 0,
  pub readonly pending: Map<Ticket, Pending> = Map(),
}
  claim every ticket, _ in @pending { ticket < @next_ticket }

pub fn Turns.new() -> Turns { Turns {} }

pub fn Turns.join(edit self, command: Command, now: MonotonicTime) -> Ticket {
  ticket = @next_ticket
  @next_ticket += 1
  @pending[ticket] = Pending { command, entered_at: now }
  ticket
}

// Returns none if that command has already left.
pub fn Turns.leave(edit self, ticket: Ticket) -> Pending? {
  turn_ended.wake_all()
  @pending.swap_remove(ticket)
}

pub fn Turns.is_turn_of(self, ticket: Ticket) -> Bool {
  command = @pending[ticket].command
  not @pending.any((earlier, other) => earlier < ticket and must_take_turns(command, other.command))
}

fn must_take_turns(one: Command, other: Command) -> Bool {
  if one.cause() == other.cause() or not (one.is_lift() or other.is_lift()) { return false }

  areas = one.named_areas() else return true
  other_areas = other.named_areas() else return true
  areas.any(area => other_areas.has(area))
}

// Every other command is still under way, and no ticket will be given twice.
pub spec fn Turns.keeps_others(self, before: Turns, ticket: Ticket) -> Bool {
  @next_ticket >= before.next_ticket and every other: Ticket {
    other == ticket or @pending.get(other) == before.pending.get(other)
  }
}

pub spec fn Turns.has_lost_only(self, before: Turns, ticket: Ticket) -> Bool {
  not @pending.has(ticket) and @keeps_others(before, ticket)
}
