// Closures that an official has entered, but the disk hasn't taken.
//
// Boats are only sent what's saved, so with a full or hung disk they would go on showing such an
// area as open. The feed stops its heartbeats instead. This is kept outside the store because it
// matters only when the store doesn't work.
//
// Commands that overlap may be saved in either order. So every closure is noted, even of an area
// that's closed now, and no command that overlaps a closure can take it off the list.
//
// A lift is judged by this list, and can't be called back once the store has it. So it takes turns
// with any command that could change what the list has for its areas.
import tasks
import /share/areas { Cause, Name }
import ./command { Command }
import ./state { State }

const longest_normal_save = 2s
const command_ended = tasks.Notify.new()

pub shared port Unsaved = Closures {
  begin,
  is_turn_of,
  note_saved,
  note_refused,
  give_up,
  any_overdue,
  failures,
  failed_besides,
}

// Commands get these in the order in which they're entered.
pub type Ticket = Int

// A closure of ALL has no names. The areas ahead of it may still be being saved, so it's taken to
// be for whichever the server has until its own save ends.
data Closure { names: List<Name>?, cause: Cause, entered_at: MonotonicTime }

spec fn Closure.covers(self, area: Name, state: State) -> Bool {
  if @names is some(names) { names.has(area) } else { state.status(area) is not none }
}

fn Closure.areas(self, state: State) -> List<Name> {
  claim every area: Name { result.has(area) == @covers(area, state) }

  @names else state.all_areas()
}

pub type Closures {
  next_ticket: Ticket = 0,
  under_way: Map<Ticket, Command> = Map(),
  saving: Map<Ticket, Closure> = Map(),
  // Each has the first ticket that came after the failure.
  failed: Map<(Name, Cause), Ticket> = Map(),
}
  claim every ticket, _ in @saving { ticket < @next_ticket }

pub fn new() -> Closures { Closures {} }

pub fn Closures.begin(edit self, command: Command, now: MonotonicTime) -> Ticket {
  claim result == old @next_ticket and @next_ticket > result
  claim if command is :close(area, _) {
    @saving.get(result) == Closure { names: [area], cause: "general", entered_at: now }
  }

  claim if command is :impose(cause, names, _) {
    @saving.get(result) is some(it)
      and it.cause == cause
      and it.entered_at == now
      and it.names is some(noted)
      and every area: Name { noted.has(area) == names.has(area) }
  }

  claim if command is :impose_all(cause, _) {
    @saving.get(result) == Closure { names: none, cause, entered_at: now }
  }

  claim @keeps_others(old self, result) and identical(@failed, old @failed)

  ticket = @next_ticket
  @next_ticket += 1
  @under_way[ticket] = command
  if command.closes_existing_areas() {
    @saving[ticket] = Closure {
      names: command.named_areas(),
      cause: command.cause(),
      entered_at: now,
    }
  }

  ticket
}

// Returns false if the task is canceled first.
pub fn wait_for_turn(ticket: Ticket) -> Bool {
  command_ended.wait_until(() => Unsaved.is_turn_of(ticket))
}

pub fn Closures.is_turn_of(self, ticket: Ticket) -> Bool {
  command = @under_way[ticket]
  not @under_way.any((earlier, other) => earlier < ticket and must_take_turns(command, other))
}

fn must_take_turns(one: Command, other: Command) -> Bool {
  if one.cause() == other.cause() or not (one.is_lift() or other.is_lift()) { return false }

  areas = one.named_areas() else return true
  other_areas = other.named_areas() else return true
  areas.any(area => other_areas.has(area))
}

// The command for this cause was saved, and made a notice for each of these areas.
pub fn Closures.note_saved(edit self, ticket: Ticket, cause: Cause, areas: [Name]) {
  claim not @saving.has(ticket) and @keeps_others(old self, ticket)

  // A failed closure is only cleared by a command for its area and cause that was entered
  // afterward.
  claim every key, first_after in old @failed {
    spec is_cleared = areas.has(key.0) and cause == key.1 and ticket >= first_after
    @failed.get(key) == if is_cleared { none } else { first_after }
  }

  @saving.swap_remove(ticket)
  for at, area in areas {
    invariant every other, first_after in old @failed {
      spec is_cleared = areas[..at].has(other.0) and cause == other.1 and ticket >= first_after
      @failed.get(other) == if is_cleared { none } else { first_after }
    }

    key = (area, cause)
    if @failed.get(key) is some(first_after) and ticket >= first_after { @failed.swap_remove(key) }
  }
}

pub fn Closures.note_refused(edit self, ticket: Ticket) {
  claim not @saving.has(ticket) and @keeps_others(old self, ticket)
  claim identical(@failed, old @failed)

  @saving.swap_remove(ticket)
}

// Ends the command's turn. A closure has then failed, unless it was saved or refused.
pub fn Closures.give_up(edit self, ticket: Ticket, state: State) {
  claim not @saving.has(ticket) and @keeps_others(old self, ticket)
  claim every area: Name, cause: Cause {
    @failed.get((area, cause))
      == if (old @saving).get(ticket) is some(it) and it.covers(area, state) and it.cause == cause {
        some(@next_ticket)
      } else {
        (old @failed).get((area, cause))
      }
  }

  @under_way.swap_remove(ticket)
  command_ended.wake_all()

  closure = @saving.swap_remove(ticket) else return
  areas = closure.areas(state)
  for at, area in areas {
    invariant every other: Name, cause: Cause {
      @failed.get((other, cause))
        == if areas[..at].has(other) and closure.cause == cause {
          some(@next_ticket)
        } else {
          (old @failed).get((other, cause))
        }
    }

    @failed[(area, closure.cause)] = @next_ticket
  }
}

// Returns whether an area is open in `state`, though its closure has failed or is taking too long.
pub fn Closures.any_overdue(self, state: State, now: MonotonicTime) -> Bool {
  claim result
    == ((any key, _ in @failed { state.status(key.0) is some(:open) })
      or any _, closure in @saving {
        now - closure.entered_at > 2s and any area: Name {
          closure.covers(area, state) and state.status(area) is some(:open)
        }
      })

  @failed.any((key, _) => state.is_open(key.0)) or @saving.any((_, closure) => {
    now - closure.entered_at > longest_normal_save
      and closure.areas(state).any(it => state.is_open(it))
  })
}

// Returns the area and cause of each closure that has failed, in no particular order.
pub fn Closures.failures(self) -> List<(Name, Cause)> { @failed.keys() }

// Returns the areas where a closure for any other cause has failed.
pub fn Closures.failed_besides(self, cause: Cause) -> Set<Name> {
  claim every area: Name {
    result.has(area) == any failure in @failures() { failure.0 == area and failure.1 != cause }
  }

  Set.of(@failures().filter(failure => failure.1 != cause).map(failure => failure.0))
}

// Every other command's closure is still being waited for, and no ticket will be given twice.
spec fn Closures.keeps_others(self, before: Closures, ticket: Ticket) -> Bool {
  @next_ticket >= before.next_ticket and every other: Ticket {
    other == ticket or @saving.get(other) == before.saving.get(other)
  }
}
