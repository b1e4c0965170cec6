// The saved closures of every area, and the latest notices.
part refusals, state_proofs

import server/saved_state
import server/store
import /share/areas { Cause, Name, Notice, Number, Status, max_areas }
import /share/history { is_from, is_snapshot_of, status_after }
import /share/wire { Message, Snapshot }
import ./area { Area, Closure, Origin }
import ./command { Command, has_no_repeats, without_repeats }

// A boat that falls further behind than this has to start again from a snapshot. It leaves room
// for a notice about every area at once, and is as many as fit in the memory that a boat is
// allowed.
pub const kept_notices = 2_200

pub type State {
  pub readonly latest: Number = 0,
  pub readonly areas: store.Table<Name, Area> = store.Table(max_rows: max_areas),
  notices: store.Table<Int, Notice> = store.Table(),
}

pub State is store.Tables

pub const database = saved_state.Database<State>.new()

pub State is saved_state.Stored {
  fn rules(before: State, after: State, edit _tx: saved_state.Tx) {
    // Whatever code makes a change, it adds notices to the history.
    proved require after.is_next_after(before)
  }
}

// A new store starts from this too.
pub fn State.new() -> State {
  claim result.follows([])

  State {}
}

// A command's notices, and the number of the last.
pub data Receipt { notices: List<Notice>, last: Number }

pub fn Receipt.areas(self) -> List<Name> {
  claim result.size == @notices.size and every i, area in result { area == @notices[i].area }

  @notices.map(notice => notice.area)
}

// Carries out an official's command, in all of its areas or in none. The areas in `unsaved` have a
// closure that failed, for another cause than the command's.
pub fn State.enter(edit self, command: Command, origin: Origin, unsaved: Set<Name>) -> Receipt
    fails Refusal {
  spec before = old self
  spec acted_on = before.areas_for(command)

  // It's refused only for a reason, and no area that exists refuses a CLOSE.
  claim succeeds == before.accepts(command, acted_on, unsaved)
  claim if command is :close(area, _) {
    succeeds == (before.areas.has(area) and before.has_fair_reason(command))
  }

  claim if fails { identical(self, before) }
  claim if succeeds { @has_changed_just(acted_on, command, origin, before) }

  // Whatever is entered, no area opens too soon.
  claim @keeps_unlifted_closures(command, before) and @keeps_closed(unsaved, before)
  claim if succeeds { result.opens_none_of(unsaved) }

  // REOPEN and ALL do what they say.
  claim if succeeds and command is :reopen(area) { @status(area) is some(:open) }
  claim if succeeds and command is :impose_all(cause, _) { @has_closed_all(cause, before) }
  claim if succeeds and command is :lift_all(cause) { @has_lifted_all(cause, before) }

  // Each area has a notice, and the state goes on following the history.
  claim if succeeds {
    result.last == @latest and @has_published(result.notices, acted_on, before)
  }

  claim if succeeds { closures_say_closed(command, result.notices) }
  claim if succeeds { @is_next_after(before) and @adds_to(before, result.notices) }
  claim @keeps_notices_of(before)

  names = @areas_for(command)
  if @refusal(command, names, unsaved) is some(refusal) { fail refusal }

  notices = @carry_out(command, names, origin)
  Receipt { notices, last: @latest }
}

// Changes each of these areas, and returns their notices.
fn State.carry_out(edit self, command: Command, names: [Name], origin: Origin) -> List<Notice> {
  proved require names.size <= max_areas and has_no_repeats(names)
  proved require every name in names { command.names(name) and @allows(command, name) }
  claim @has_changed_just(names, command, origin, old self)
    and @has_published(result, names, old self)
  claim @keeps_notices_of(old self) and @adds_to(old self, result)

  var notices = List<Notice>()
  for at, name in names {
    invariant @has_changed_just(names[..at], command, origin, old self)
    invariant @has_published(notices, names[..at], old self)
    invariant @keeps_notices_of(old self) and @adds_to(old self, notices)

    notices.push(@publish(name, changed_by(command, @areas.get(name) else Area.new(), origin)))
  }

  notices
}

fn changed_by(command: Command, take area: Area, origin: Origin) -> Area {
  proved require command.is_lift() or area.has_room_for(command.cause())
  claim every name: Name {
    if command.names(name) { is_outcome(result, command, name, origin, old area) }
  }

  match command.effect() {
    :close(reason) => area.impose(command.cause(), reason, origin)
    :lift => area.lift(command.cause())
  }

  area
}

// Stores an area, with a notice that has the next number.
fn State.publish(edit self, name: Name, take area: Area) -> Notice {
  claim result == Notice { area: name, status: (old area).status }
  claim identical(@areas.row(name), some(old area)) and @areas.differs_only_at(old @areas, name)
  claim @latest == old @latest + 1 and @notices.row(@latest) == result
  claim @keeps_notices_of(old self) and @adds_to(old self, [result])

  notice = Notice { area: name, status: area.status }

  prove every notices: List<Notice>, other: Name {
    status_after(notices + [notice], notices.size, other)
      == status_after(notices, notices.size, other)
  } by {
    // The other areas keep the statuses that the shorter history gave them.
    history.the_past_is_fixed(notices, [notice], notices.size, other)
  }

  @latest += 1
  @areas.put(name, area)
  @notices.put(@latest, notice)
  @notices.remove(@latest - kept_notices)
  notice
}

// Returns the areas that a command acts on, in the order of its notices.
fn State.areas_for(self, command: Command) -> List<Name> {
  claim result.size <= max_areas and has_no_repeats(result)
  claim every area: Name { result.has(area) == @acts_on(command, area) }
  claim if command.is_for_all() {
    every i in 0..result.size, j in 0..i { result[j] < result[i] }
  }

  if command is :lift_all(cause) {
    return @all_areas().filter(area => @is_closed_for(area, cause))
  }

  without_repeats(command.named_areas() else return @all_areas())
}

// The store keeps the table within this size.
type AllAreas = List<Name> where it.size <= max_areas

// Returns every area's name, in byte order.
pub fn State.all_areas(self) -> AllAreas {
  claim every area: Name { result.has(area) == (@status(area) is not none) }
  claim every i in 0..result.size, j in 0..i { result[j] < result[i] }

  @areas.keys_in(:all)
}

pub fn State.is_open(self, area: Name) -> Bool {
  @areas.read(area, it => it.status is :open) else false
}

fn State.is_closed_for(self, area: Name, cause: Cause) -> Bool {
  @areas.read(area, it => it.closures.has(cause)) else false
}

pub fn State.snapshot(self) -> Snapshot {
  claim result.number == @latest
  claim every area: Name { result.areas.get(area) == @status(area) }
  claim every notices: List<Notice> {
    if @follows(notices) { is_snapshot_of(notices, result) }
  }

  var statuses = Map<Name, Status>()
  for row in @areas.all() { statuses[row.key()] = row.value().status }

  Snapshot { number: @latest, areas: statuses }
}

// Returns an update for each notice after `sent`, or none if some are no longer kept.
pub fn State.updates_after(self, sent: Number) -> List<Message>? {
  require sent <= @latest
  claim (result is none) == any number in sent..@latest { @notices.row(number + 1) is none }
  claim if result is some(updates) {
    updates.size == @latest - sent and every i, update in updates {
      update is :update(number, notice)
        and number == sent + 1 + i
        and @notices.row(number) == notice
    }
  }

  claim every notices: List<Notice> {
    if @follows(notices) and result is some(updates) {
      every update in updates { is_from(notices, update) }
    }
  }

  var updates = List<Message>()
  for previous in sent..@latest {
    number = previous + 1
    updates.push(:update(number, try @notices.get(number)))
  }

  updates
}
