// The terms that the state's claims use. Nothing here runs.
part of state

pub spec fn State.status(self, name: Name) -> Status? { @areas.row(name)?.status }

pub spec fn State.closure(self, name: Name, cause: Cause) -> Closure? {
  (try @areas.row(name)).closures.get(cause)
}

// ## The history of notices

// It's what these notices lead to, from a server that had none.
pub spec fn State.follows(self, notices: [Notice]) -> Bool {
  @latest == notices.size
    and (every name: Name { @status(name) == status_after(notices, notices.size, name) })
    and every number: Int {
      @notices.row(number)
        == if max(@latest - kept_notices, 0) < number <= @latest {
          some(notices[number - 1])
        } else {
          none
        }
    }
}

spec fn State.is_next_after(self, before: State) -> Bool {
  any added: List<Notice> { added.size > 0 and @adds_to(before, added) }
}

pub spec fn State.adds_to(self, before: State, added: [Notice]) -> Bool {
  every notices: List<Notice> {
    if before.follows(notices) { @follows(notices + added) }
  }
}

spec fn State.keeps_notices_of(self, before: State) -> Bool {
  every number in 0..=before.latest {
    @notices.row(number) == before.notices.row(number)
      or (@notices.row(number) is none and number <= @latest - kept_notices)
  }
}

// Each of these areas has a notice with the next number, which gives its status now.
spec fn State.has_published(self, notices: [Notice], names: [Name], before: State) -> Bool {
  @latest == before.latest + notices.size
    and notices.size == names.size
    and every i, notice in notices {
      notice.area == names[i]
        and @status(notice.area) == notice.status
        and @notices.row(before.latest + 1 + i) == notice
    }
}

spec fn closures_say_closed(command: Command, notices: [Notice]) -> Bool {
  if command is :add(_, _) | :close(_, _) | :impose(_, _, _) | :impose_all(_, _) {
    every notice in notices { notice.status is :closed(_) }
  }
}

// ## What a command does

pub spec fn State.acts_on(self, command: Command, area: Name) -> Bool {
  match command {
    :impose_all(_, _) => @areas.row(area) is not none
    :lift_all(cause) => @closure(area, cause) is not none
    else => command.names(area)
  }
}

// The command has closed or lifted its cause in each of these areas, and has left all else alone.
spec fn State.has_changed_just(
  self,
  names: [Name],
  command: Command,
  origin: Origin,
  before: State,
) -> Bool {
  every area: Name {
    if names.has(area) {
      @has_carried_out(command, area, origin, before)
    } else {
      identical(@areas.row(area), before.areas.row(area))
    }
  }
}

spec fn State.has_carried_out(
  self,
  command: Command,
  name: Name,
  origin: Origin,
  before: State,
) -> Bool {
  @areas.row(name) is some(area) and is_outcome(area, command, name, origin, before.areas.row(name))
}

// What a command makes of an area that it acts on.
spec fn is_outcome(
  area: Area,
  command: Command,
  name: Name,
  origin: Origin,
  before: Area?,
) -> Bool {
  (every cause: Cause {
    spec standing = before?.closures.get(cause)
    area.closures.get(cause)
      == if command.closes(name, cause) is some(reason) {
        some(Closure { ..(standing else Closure { reason, origin }), reason })
      } else if command.lifts(name, cause) {
        none
      } else {
        standing
      }
  })
    and if command.closes(name, "general") is some(reason) and area.closures.size == 1 {
      area.status == :closed(reason)
    }
}

// No area is left out.
spec fn State.has_closed_all(self, cause: Cause, before: State) -> Bool {
  every area: Name {
    (@closure(area, cause) is not none) == before.areas.has(area)
      and @status(area) is not some(:open)
  }
}

// The cause is left nowhere, and every other is as it was.
spec fn State.has_lifted_all(self, lifted: Cause, before: State) -> Bool {
  every area: Name, cause: Cause {
    @closure(area, cause) == if cause == lifted { none } else { before.closure(area, cause) }
  }
}

// ## What a command never does

// An area stays closed while a closure on it isn't lifted by its cause.
spec fn State.keeps_unlifted_closures(self, command: Command, before: State) -> Bool {
  every area: Name, cause: Cause {
    if before.closure(area, cause) is not none and not command.lifts(area, cause) {
      @closure(area, cause) is not none and @status(area) is some(:closed(_))
    }
  }
}

spec fn State.keeps_closed(self, areas: Set<Name>, before: State) -> Bool {
  every area: Name {
    if areas.has(area) and before.status(area) is some(:closed(_)) {
      @status(area) is some(:closed(_))
    }
  }
}

pub spec fn Receipt.opens_none_of(self, areas: Set<Name>) -> Bool {
  every notice in @notices {
    if areas.has(notice.area) { notice.status is :closed(_) }
  }
}
