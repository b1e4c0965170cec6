// The saved status of every area, and the latest notices.
import server/saved_state
import server/store
import /share/areas { Name, Notice, Number, Reason, Status, max_areas }
import /share/wire { Snapshot }

// A boat that falls further behind than this has to start again from a snapshot.
pub const kept_notices = 1_000

pub type State {
  pub readonly latest: Number = 0,
  pub readonly areas: store.Table<Name, Status> = store.Table(max_rows: max_areas),
  notices: store.Table<Int, Notice> = store.Table(),
}

pub State is store.Tables

pub const database = saved_state.Database<State>.new()

pub State is saved_state.Stored {
  fn rules(_before: State, _after: State, edit _tx: saved_state.Tx) {}
}

pub type Command = add(Name, Reason) | close(Name, Reason) | reopen(Name)

pub fn Command.area(self) -> Name {
  match self {
    :add(area, _) | :close(area, _) | :reopen(area) => area
  }
}

pub type Refusal = area_exists | no_such_area | too_many_areas

// Carries out an official's command, and returns the number of its notice.
pub fn State.enter(edit self, command: Command) -> Number fails Refusal {
  notice = match command {
    :add(area, reason) => {
      if @areas.has(area) { fail Refusal.area_exists }
      if @areas.size() >= max_areas { fail Refusal.too_many_areas }
      Notice { area, status: :closed(reason) }
    }
    // Closing doesn't add an area, or a misspelled closure would seem to have worked.
    :close(area, reason) => {
      if not @areas.has(area) { fail Refusal.no_such_area }
      Notice { area, status: :closed(reason) }
    }
    :reopen(area) => {
      if not @areas.has(area) { fail Refusal.no_such_area }
      Notice { area, status: :open }
    }
  }

  @latest += 1
  @areas.put(notice.area, notice.status)
  @notices.put(@latest, notice)
  @notices.remove(@latest - kept_notices)
  @latest
}

pub fn State.snapshot(self) -> Snapshot {
  Snapshot { number: @latest, areas: @areas.all().to_map() }
}

// Returns none if the notice hasn't been entered, or is no longer kept.
pub fn State.notice(self, number: Number) -> Notice? { @notices.get(number) }
