// Closures that an official has entered, but the disk hasn't taken.
//
// Boats are only sent what's saved, so with a full or hung disk they would go on showing such an
// area as open. The feed stops its heartbeats instead. This is kept outside the store because it
// matters only when the store doesn't work.
//
// Commands that overlap may be saved in either order. So every closure is noted, even of an area
// that's closed now, and no command that overlaps a closure can take it off the list.
import /share/areas { Cause, Name }
import ./command { Command }
import ./state { State }
import ./turns { Pending, Ticket, Turns, turn_ended }

const longest_normal_save = 2s

pub shared port Unsaved = Ledger {
  begin,
  is_turn_of,
  note_saved,
  note_refused,
  note_failed,
  any_overdue,
  failures,
  failed_besides,
}

// A command is in `turns` from `begin` until it's noted as saved, refused or failed.
pub type Ledger {
  turns: Turns = Turns.new(),
  // Each has the first ticket that came after the failure.
  failed: Map<(Name, Cause), Ticket> = Map(),
}

pub fn new() -> Ledger { Ledger {} }

pub fn Ledger.begin(edit self, command: Command, now: MonotonicTime) -> Ticket {
  claim result == old @turns.next_ticket and @turns.next_ticket > result
  claim @turns.pending.get(result) == Pending { command, entered_at: now }
  claim @turns.keeps_others(old @turns, result) and identical(@failed, old @failed)

  @turns.join(command, now)
}

pub fn Ledger.is_turn_of(self, ticket: Ticket) -> Bool { @turns.is_turn_of(ticket) }

// Returns false if the task is canceled first.
pub fn wait_for_turn(ticket: Ticket) -> Bool {
  turn_ended.wait_until(() => Unsaved.is_turn_of(ticket))
}

// The command for this cause was saved, and made a notice for each of these areas.
pub fn Ledger.note_saved(edit self, ticket: Ticket, cause: Cause, areas: [Name]) {
  claim @turns.has_lost_only(old @turns, ticket)

  // A failed closure is only cleared by a command for its area and cause that was entered
  // afterward.
  claim every key, first_after in old @failed {
    spec is_cleared = areas.has(key.0) and cause == key.1 and ticket >= first_after
    @failed.get(key) == if is_cleared { none } else { first_after }
  }

  _ = @turns.leave(ticket)
  for at, area in areas {
    invariant every other, first_after in old @failed {
      spec is_cleared = areas[..at].has(other.0) and cause == other.1 and ticket >= first_after
      @failed.get(other) == if is_cleared { none } else { first_after }
    }

    key = (area, cause)
    if @failed.get(key) is some(first_after) and ticket >= first_after { @failed.swap_remove(key) }
  }
}

pub fn Ledger.note_refused(edit self, ticket: Ticket) {
  claim @turns.has_lost_only(old @turns, ticket)
  claim identical(@failed, old @failed)

  _ = @turns.leave(ticket)
}

// Does nothing if the command has already been noted as saved or refused.
pub fn Ledger.note_failed(edit self, ticket: Ticket, state: State) {
  claim @turns.has_lost_only(old @turns, ticket)
  claim every area: Name, cause: Cause {
    @failed.get((area, cause))
      == if (old @turns).pending.get(ticket) is some(it)
          and would_close(it.command, area, cause, state) {
            some(@turns.next_ticket)
          } else {
            (old @failed).get((area, cause))
          }
  }

  pending = @turns.leave(ticket) else return
  cause = pending.command.cause()
  areas = areas_to_close(pending.command, state)
  for at, area in areas {
    invariant every key: (Name, Cause) {
      @failed.get(key)
        == if areas[..at].has(key.0) and key.1 == cause {
          some(@turns.next_ticket)
        } else {
          (old @failed).get(key)
        }
    }

    @failed[(area, cause)] = @turns.next_ticket
  }
}

// Returns whether an area is open in `state`, though its closure has failed or is taking too long.
pub fn Ledger.any_overdue(self, state: State, now: MonotonicTime) -> Bool {
  claim result
    == ((any key, _ in @failed { state.status(key.0) is some(:open) })
      or any _, pending in @turns.pending {
        now - pending.entered_at > 2s and any area: Name {
          would_close(pending.command, area, pending.command.cause(), state)
            and state.status(area) is some(:open)
        }
      })

  @failed.any((key, _) => state.is_open(key.0)) or @turns.pending.any((_, pending) => {
    now - pending.entered_at > longest_normal_save
      and areas_to_close(pending.command, state).any(area => state.is_open(area))
  })
}

// Returns the area and cause of each closure that has failed, in no particular order.
pub fn Ledger.failures(self) -> List<(Name, Cause)> { @failed.keys() }

// Returns the areas where a closure for any other cause has failed.
pub fn Ledger.failed_besides(self, cause: Cause) -> Set<Name> {
  claim every area: Name {
    result.has(area) == any failure in @failures() { failure.0 == area and failure.1 != cause }
  }

  Set.of(@failures().filter(failure => failure.1 != cause).map(failure => failure.0))
}

// The areas ahead of a closure of ALL may still be being saved, so it's taken to be for whichever
// the server has until its own save ends.
fn areas_to_close(command: Command, state: State) -> List<Name> {
  claim every area: Name {
    result.has(area) == would_close(command, area, command.cause(), state)
  }

  if not command.closes_existing_areas() { return [] }
  command.named_areas() else state.all_areas()
}

spec fn would_close(command: Command, area: Name, cause: Cause, state: State) -> Bool {
  command is not :add(_, _)
    and command.closes(area, cause) is not none
    and if command.is_for_all() { state.status(area) is not none }
}
