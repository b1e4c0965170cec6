// The saved closures of every area, and the latest notices.
import server/saved_state
import server/store
import /share/areas { Name, Notice, Number, Reason, Status, max_areas }
import /share/history { is_from, is_snapshot_of, status_after }
import /share/wire { Message, Snapshot }
import ./area { Area, Origin, general }
import ./command { Command }

// A boat that falls further behind than this has to start again from a snapshot.
pub const kept_notices = 1_000

pub type State {
  pub readonly latest: Number = 0,
  pub readonly areas: store.Table<Name, Area> = store.Table(max_rows: max_areas),
  notices: store.Table<Int, Notice> = store.Table(),
}

pub State is store.Tables

pub const database = saved_state.Database<State>.new()

pub State is saved_state.Stored {
  fn rules(before: State, after: State, edit _tx: saved_state.Tx) {
    // Whatever code makes a change, it adds one notice to the history.
    proved require after.is_next_after(before)
  }
}

pub spec fn State.status(self, name: Name) -> Status? { @areas.row(name)?.status }

// It's what these notices lead to, from a server that had none.
pub spec fn State.follows(self, notices: [Notice]) -> Bool {
  @latest == notices.size
    and (every name: Name { @status(name) == status_after(notices, notices.size, name) })
    and every number: Int {
      @notices.row(number)
        == if max(@latest - kept_notices, 0) < number <= @latest {
          some(notices[number - 1])
        } else {
          none
        }
    }
}

// A new store starts from this too.
pub fn State.new() -> State {
  claim result.follows([])

  State {}
}

spec fn State.is_next_after(self, before: State) -> Bool {
  @notices.row(@latest) is some(notice) and every notices: List<Notice> {
    if before.follows(notices) { @follows(notices + [notice]) }
  }
}

fn area_of(command: Command) -> Name {
  match command {
    :add(area, _) | :close(area, _) | :reopen(area) => area
  }
}

spec fn notice_of(command: Command) -> Notice {
  match command {
    :add(area, reason) | :close(area, reason) => Notice { area, status: :closed(reason) }
    :reopen(area) => Notice { area, status: :open }
  }
}

pub type Refusal = area_exists | no_such_area | too_many_areas

// Carries out an official's command, and returns the number of its notice.
pub fn State.enter(edit self, command: Command, origin: Origin) -> Number fails Refusal {
  // An area that exists can always be closed. A refusal changes nothing.
  claim if command is :close(area, _) { succeeds == (old @areas).has(area) }
  claim if fails { identical(self, old self) }

  // It changes the area that it names, and no other. Only a reopening makes that open.
  claim if succeeds {
    match command {
      :add(area, reason) | :close(area, reason) => {
        @status(area) == some(:closed(reason)) and @areas.differs_only_at(old @areas, area)
      }
      :reopen(area) => @status(area) is some(:open) and @areas.differs_only_at(old @areas, area)
    }
  }

  // The change has a notice with the next number, and no earlier notice is rewritten.
  claim if succeeds { result == @latest and @latest == old @latest + 1 }
  claim if succeeds {
    @notices.row(result) is some(it)
      and it.area == area_of(command)
      and @status(it.area) == it.status
  }

  claim every number in 0..=old @latest {
    @notices.row(number) == (old @notices).row(number)
      or (@notices.row(number) is none and number <= @latest - kept_notices)
  }

  // So the state goes on following the history.
  claim if succeeds { @is_next_after(old self) }
  claim every notices: List<Notice> {
    if succeeds and (old self).follows(notices) { @follows(notices + [notice_of(command)]) }
  }

  changed = @area_after(command, area_of(command), origin)
  notice = Notice { area: area_of(command), status: changed.status }

  prove every notices: List<Notice>, area: Name {
    status_after(notices + [notice], notices.size, area)
      == status_after(notices, notices.size, area)
  } by {
    // The other areas keep the statuses that the shorter history gave them.
    history.the_past_is_fixed(notices, [notice], notices.size, area)
  }

  @latest += 1
  @areas.put(notice.area, changed)
  @notices.put(@latest, notice)
  @notices.remove(@latest - kept_notices)
  @latest
}

// Returns what the command would make of the area with this name.
fn State.area_after(self, command: Command, name: Name, origin: Origin) -> Area fails Refusal {
  var changed = if command is :add(_, _) {
    if @areas.has(name) { fail Refusal.area_exists }
    if @areas.size() >= max_areas { fail Refusal.too_many_areas }
    Area.new()
  } else {
    // Closing doesn't add an area, or a misspelled closure would seem to have worked.
    @areas.get(name) else fail Refusal.no_such_area
  }

  match command {
    :add(_, reason) | :close(_, reason) => changed.impose(general, reason, origin)
    :reopen(_) => changed.lift(general)
  }

  changed
}

pub fn State.is_open(self, area: Name) -> Bool {
  @areas.read(area, it => it.status is :open) else false
}

pub fn State.snapshot(self) -> Snapshot {
  claim result.number == @latest
  claim every area: Name { result.areas.get(area) == @status(area) }
  claim every notices: List<Notice> {
    if @follows(notices) { is_snapshot_of(notices, result) }
  }

  var statuses = Map<Name, Status>()
  for row in @areas.all() { statuses[row.key()] = row.value().status }

  Snapshot { number: @latest, areas: statuses }
}

// Returns an update for each notice after `sent`, or none if some are no longer kept.
pub fn State.updates_after(self, sent: Number) -> List<Message>? {
  require sent <= @latest
  claim (result is none) == any number in sent..@latest { @notices.row(number + 1) is none }
  claim if result is some(updates) {
    updates.size == @latest - sent and every i, update in updates {
      update is :update(number, notice)
        and number == sent + 1 + i
        and @notices.row(number) == notice
    }
  }

  claim every notices: List<Notice> {
    if @follows(notices) and result is some(updates) {
      every update in updates { is_from(notices, update) }
    }
  }

  var updates = List<Message>()
  for previous in sent..@latest {
    number = previous + 1
    updates.push(:update(number, try @notices.get(number)))
  }

  updates
}
