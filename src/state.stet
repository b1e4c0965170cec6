// The saved closures of every area, and the latest notices.
part refusals

import server/saved_state
import server/store
import /share/areas { Cause, Name, Notice, Number, Status, max_areas }
import /share/history { is_from, is_snapshot_of, status_after }
import /share/wire { Message, Snapshot }
import ./area { Area, Closure, Origin }
import ./command { Command, has_no_repeats }

// A boat that falls further behind than this has to start again from a snapshot. It leaves room
// for a notice about every area at once, and is as many as fit in the memory that a boat is
// allowed.
pub const kept_notices = 2_200

pub type State {
  pub readonly latest: Number = 0,
  pub readonly areas: store.Table<Name, Area> = store.Table(max_rows: max_areas),
  notices: store.Table<Int, Notice> = store.Table(),
}

pub State is store.Tables

pub const database = saved_state.Database<State>.new()

pub State is saved_state.Stored {
  fn rules(before: State, after: State, edit _tx: saved_state.Tx) {
    // Whatever code makes a change, it adds notices to the history.
    proved require after.is_next_after(before)
  }
}

pub spec fn State.status(self, name: Name) -> Status? { @areas.row(name)?.status }

pub spec fn State.closure(self, name: Name, cause: Cause) -> Closure? {
  (try @areas.row(name)).closures.get(cause)
}

// It's what these notices lead to, from a server that had none.
pub spec fn State.follows(self, notices: [Notice]) -> Bool {
  @latest == notices.size
    and (every name: Name { @status(name) == status_after(notices, notices.size, name) })
    and every number: Int {
      @notices.row(number)
        == if max(@latest - kept_notices, 0) < number <= @latest {
          some(notices[number - 1])
        } else {
          none
        }
    }
}

// A new store starts from this too.
pub fn State.new() -> State {
  claim result.follows([])

  State {}
}

spec fn State.is_next_after(self, before: State) -> Bool {
  any added: List<Notice> { added.size > 0 and @adds_to(before, added) }
}

pub spec fn State.adds_to(self, before: State, added: [Notice]) -> Bool {
  every notices: List<Notice> {
    if before.follows(notices) { @follows(notices + added) }
  }
}

// A command's notices, and the number of the last.
pub data Receipt { notices: List<Notice>, last: Number }

pub fn Receipt.areas(self) -> List<Name> {
  claim result.size == @notices.size and every i, area in result { area == @notices[i].area }

  @notices.map(notice => notice.area)
}

pub spec fn Receipt.opens_none_of(self, areas: Set<Name>) -> Bool {
  every notice in @notices {
    if areas.has(notice.area) { notice.status is :closed(_) }
  }
}

// Carries out an official's command, in all of its areas or in none. The areas in `unsaved` have a
// closure that failed, for another cause than the command's.
pub fn State.enter(edit self, command: Command, origin: Origin, unsaved: Set<Name>) -> Receipt
    fails Refusal {
  spec acted_on = (old self).areas_for(command)

  // It's refused only if it has no areas, its reason only names areas, or one of its areas is at
  // fault, which one that exists never is for a CLOSE. A refusal changes nothing.
  claim succeeds == (old self).accepts(command, acted_on, unsaved)
  claim if command is :close(area, _) {
    succeeds == ((old @areas).has(area) and (old self).has_fair_reason(command))
  }

  claim if fails { identical(self, old self) }

  // It closes or lifts its cause in each area that it acts on, and leaves all else alone.
  claim every area: Name {
    if succeeds and (old self).acts_on(command, area) {
      @has_carried_out(command, area, origin, old self)
    } else {
      identical(@areas.row(area), (old @areas).row(area))
    }
  }

  // So whatever is entered, an area stays closed while a closure on it isn't lifted by its cause.
  claim every area: Name, cause: Cause {
    if (old self).closure(area, cause) is not none and not command.lifts(area, cause) {
      @closure(area, cause) is not none and @status(area) is some(:closed(_))
    }
  }

  // Nor does an area with an unsaved closure open.
  claim if succeeds { result.opens_none_of(unsaved) }
  claim every area: Name {
    if unsaved.has(area) and (old self).status(area) is some(:closed(_)) {
      @status(area) is some(:closed(_))
    }
  }

  claim if succeeds and command is :reopen(area) { @status(area) is some(:open) }

  // Closing ALL leaves no area out. Lifting ALL leaves its cause nowhere, and every other as it
  // was.
  claim every area: Name, cause: Cause {
    if succeeds and command is :impose_all(imposed, _) and cause == imposed {
      (@closure(area, cause) is not none) == (old @areas).has(area)
        and @status(area) is not some(:open)
    }
  }

  claim every area: Name, cause: Cause {
    if succeeds and command is :lift_all(lifted) {
      @closure(area, cause) == if cause == lifted { none } else { (old self).closure(area, cause) }
    }
  }

  // Each area has a notice with the next number, and no earlier notice is rewritten.
  claim if succeeds {
    result.last == @latest and @latest == old @latest + result.notices.size
  }

  claim if succeeds {
    result.notices.size == acted_on.size and every i, notice in result.notices {
      notice.area == acted_on[i]
        and @status(notice.area) == notice.status
        and @notices.row(old @latest + 1 + i) == notice
    }
  }

  claim @keeps_notices_of(old self)

  // A closure's notices all say so.
  claim if succeeds
      and command is :add(_, _) | :close(_, _) | :impose(_, _, _) | :impose_all(_, _) {
    every notice in result.notices { notice.status is :closed(_) }
  }

  // So the state goes on following the history.
  claim if succeeds {
    @is_next_after(old self) and @adds_to(old self, result.notices)
  }

  names = @areas_for(command)
  if @refusal(command, names, unsaved) is some(refusal) { fail refusal }

  var notices = List<Notice>()
  for at, name in names {
    invariant @latest == old @latest + at and notices.size == at and @adds_to(old self, notices)
    invariant every area: Name {
      if names[..at].has(area) {
        @has_carried_out(command, area, origin, old self)
      } else {
        identical(@areas.row(area), (old @areas).row(area))
      }
    }

    invariant every i, notice in notices {
      notice.area == names[i]
        and @status(notice.area) == notice.status
        and @notices.row(old @latest + 1 + i) == notice
    }

    invariant @keeps_notices_of(old self)

    notices.push(@publish(name, changed_by(command, @areas.get(name) else Area.new(), origin)))
  }

  Receipt { notices, last: @latest }
}

pub spec fn State.acts_on(self, command: Command, area: Name) -> Bool {
  match command {
    :impose_all(_, _) => @areas.row(area) is not none
    :lift_all(cause) => @closure(area, cause) is not none
    else => command.names(area)
  }
}

// Returns the areas that a command acts on, in the order of its notices.
fn State.areas_for(self, command: Command) -> List<Name> {
  claim result.size <= max_areas and has_no_repeats(result)
  claim every area: Name { result.has(area) == @acts_on(command, area) }
  claim if command.is_for_all() {
    every i in 0..result.size, j in 0..i { result[j] < result[i] }
  }

  if command is :lift_all(cause) {
    return @all_areas().filter(area => @is_closed_for(area, cause))
  }

  command.named_areas() else @all_areas()
}

// The store keeps the table within this size.
type AllAreas = List<Name> where it.size <= max_areas

// Returns every area's name, in byte order.
pub fn State.all_areas(self) -> AllAreas {
  claim every area: Name { result.has(area) == (@status(area) is not none) }
  claim every i in 0..result.size, j in 0..i { result[j] < result[i] }

  @areas.keys_in(:all)
}

spec fn State.has_carried_out(
  self,
  command: Command,
  name: Name,
  origin: Origin,
  before: State,
) -> Bool {
  @areas.row(name) is some(area) and is_outcome(area, command, name, origin, before.areas.row(name))
}

// What a command makes of an area that it acts on.
spec fn is_outcome(
  area: Area,
  command: Command,
  name: Name,
  origin: Origin,
  before: Area?,
) -> Bool {
  (every cause: Cause {
    spec standing = before?.closures.get(cause)
    area.closures.get(cause)
      == if command.closes(name, cause) is some(reason) {
        some(Closure { ..(standing else Closure { reason, origin }), reason })
      } else if command.lifts(name, cause) {
        none
      } else {
        standing
      }
  })
    and if command.closes(name, "general") is some(reason) and area.closures.size == 1 {
      area.status == :closed(reason)
    }
}

spec fn State.keeps_notices_of(self, before: State) -> Bool {
  every number in 0..=before.latest {
    @notices.row(number) == before.notices.row(number)
      or (@notices.row(number) is none and number <= @latest - kept_notices)
  }
}

fn changed_by(command: Command, take area: Area, origin: Origin) -> Area {
  claim every name: Name {
    if command.names(name) { is_outcome(result, command, name, origin, old area) }
  }

  match command.effect() {
    :close(reason) => area.impose(command.cause(), reason, origin)
    :lift => area.lift(command.cause())
  }

  area
}

// Stores an area, with a notice that has the next number.
fn State.publish(edit self, name: Name, take area: Area) -> Notice {
  claim result == Notice { area: name, status: (old area).status }
  claim identical(@areas.row(name), some(old area)) and @areas.differs_only_at(old @areas, name)
  claim @latest == old @latest + 1 and @notices.row(@latest) == result
  claim @keeps_notices_of(old self) and @adds_to(old self, [result])

  notice = Notice { area: name, status: area.status }

  prove every notices: List<Notice>, other: Name {
    status_after(notices + [notice], notices.size, other)
      == status_after(notices, notices.size, other)
  } by {
    // The other areas keep the statuses that the shorter history gave them.
    history.the_past_is_fixed(notices, [notice], notices.size, other)
  }

  @latest += 1
  @areas.put(name, area)
  @notices.put(@latest, notice)
  @notices.remove(@latest - kept_notices)
  notice
}

pub fn State.is_open(self, area: Name) -> Bool {
  @areas.read(area, it => it.status is :open) else false
}

fn State.is_closed_for(self, area: Name, cause: Cause) -> Bool {
  @areas.read(area, it => it.closures.has(cause)) else false
}

pub fn State.snapshot(self) -> Snapshot {
  claim result.number == @latest
  claim every area: Name { result.areas.get(area) == @status(area) }
  claim every notices: List<Notice> {
    if @follows(notices) { is_snapshot_of(notices, result) }
  }

  var statuses = Map<Name, Status>()
  for row in @areas.all() { statuses[row.key()] = row.value().status }

  Snapshot { number: @latest, areas: statuses }
}

// Returns an update for each notice after `sent`, or none if some are no longer kept.
pub fn State.updates_after(self, sent: Number) -> List<Message>? {
  require sent <= @latest
  claim (result is none) == any number in sent..@latest { @notices.row(number + 1) is none }
  claim if result is some(updates) {
    updates.size == @latest - sent and every i, update in updates {
      update is :update(number, notice)
        and number == sent + 1 + i
        and @notices.row(number) == notice
    }
  }

  claim every notices: List<Notice> {
    if @follows(notices) and result is some(updates) {
      every update in updates { is_from(notices, update) }
    }
  }

  var updates = List<Message>()
  for previous in sent..@latest {
    number = previous + 1
    updates.push(:update(number, try @notices.get(number)))
  }

  updates
}
