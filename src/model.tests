// Compares the real server and a real boat with a plain model, which shares no code with them.
import server/scenarios { host, power_loss, set_disk_fault, start, wait }
import ./scenes { enter, launch_boat, sign_in, with_server }

with scenarios

type Area = samish | drayton
type Cause = algae | general | rain
type Areas = List<Area> where 1 <= it.size <= 3

type Action =
  | add(Area)
  | close(Area)
  | reopen(Area)
  | impose(Cause, Areas)
  | lift(Cause, Areas)
  | impose_all(Cause)
  | lift_all(Cause)
  | reconnect
  | restart
  | fill_disk
  | free_disk

type Actions = List<Action> where it.size <= 10

// What the spec and NOTES.md say, with no numbers or messages.
data Model {
  added: Set<Area> = Set(),
  closures: Set<(Area, Cause)> = Set(),
  lost_closures: Set<(Area, Cause)> = Set(),
  is_disk_full: Bool = false,
}

fn Model.is_closed(self, area: Area) -> Bool { Cause.all.any(it => @closures.has((area, it))) }

fn Model.sign(self, area: Area) -> Str {
  is_in_doubt = @lost_closures.any(((lost, _)) => not @is_closed(lost))
  if @is_closed(area) { return "CLOSED" }
  if @added.has(area) and not is_in_doubt { "OPEN" } else { "UNKNOWN" }
}

fn Model.allows(self, verb: Str, cause: Cause, area: Area) -> Bool {
  others = Cause.all.filter(it => it != cause)
  would_be_open = verb is "LIFT" | "REOPEN" and not others.any(it => @closures.has((area, it)))
  if would_be_open and others.any(it => @lost_closures.has((area, it))) { return false }

  match verb {
    "ADD" => not @added.has(area)
    "LIFT" => @closures.has((area, cause))
    "REOPEN" => {
      @added.has(area) and not @closures.has((area, :algae)) and not @closures.has((area, :rain))
    }
    else => @added.has(area)
  }
}

fn Model.enter(edit self, verb: Str, cause: Cause, areas: [Area]) {
  names = areas.map(area => area.name).join(",")
  reply =
    enter(if verb is "IMPOSE" | "LIFT" { "{verb} {cause.name} {names}" } else { "{verb} {names}" })
  @follow(reply, verb, cause, areas, is_valid: areas.all(area => @allows(verb, cause, area)))
}

fn Model.enter_for_all(edit self, verb: Str, cause: Cause) {
  areas = Area.all.filter(area => {
    if verb == "IMPOSE" { @added.has(area) } else { @closures.has((area, cause)) }
  })

  is_valid =
    cause is not :general and not areas.is_empty() and areas.all(area => @allows(verb, cause, area))
  @follow(enter("{verb} {cause.name} ALL"), verb, cause, areas, is_valid)
}

fn Model.follow(edit self, reply: Str, verb: Str, cause: Cause, areas: [Area], is_valid: Bool) {
  expect reply.starts_with("OK") == (is_valid and not @is_disk_full)
  for area in areas {
    key = (area, cause)
    if reply.starts_with("OK") {
      @added.add(area)
      if verb is "REOPEN" | "LIFT" { @closures.swap_remove(key) } else { @closures.add(key) }
      @lost_closures.swap_remove(key)
    } else if verb is "CLOSE" | "IMPOSE" and is_valid {
      @lost_closures.add(key)
    }
  }
}

// The first three words of each line that LIST gives after its count.
fn Model.listing(self) -> List<Text> {
  standing = @closures.map(((area, cause)) => "CLOSURE {area.name} {cause.name}")
  lost = @lost_closures.map(((area, cause)) => "UNSAVED {area.name} {cause.name}")
  standing.sorted() + lost.sorted()
}

test "a boat's board and LIST agree with a plain model" (actions: Actions) {
  expect_agreement(actions)
}

// Random actions seldom get this far by themselves.
test "a board and LIST agree with the model after a closure of a closed area has failed" (
  standing: Cause,
  lost: Cause,
  actions: Actions,
) {
  start: List<Action> = [
    :impose(standing, [:samish]),
    :fill_disk,
    :impose(lost, [:samish]),
    :free_disk,
  ]
  expect_agreement(start + actions)
}

fn expect_agreement(actions: [Action]) {
  with_server(() => {
    sign_in("ann")
    expect enter("ADD samish") == "OK 1" and enter("REOPEN samish") == "OK 2"
    var model = Model { added: Set.of([Area.samish]) }
    boat = launch_boat("boat", "samish drayton")
    for action in actions {
      match action {
        :add(area) => model.enter("ADD", :general, [area])
        :close(area) => model.enter("CLOSE", :general, [area])
        :reopen(area) => model.enter("REOPEN", :general, [area])
        :impose(cause, areas) => model.enter("IMPOSE", cause, areas)
        :lift(cause, areas) => model.enter("LIFT", cause, areas)
        :impose_all(cause) => model.enter_for_all("IMPOSE", cause)
        :lift_all(cause) => model.enter_for_all("LIFT", cause)
        :reconnect => host("boat").pause(25s)
        :restart => {
          power_loss()
          set_disk_fault(:ok)
          start([])
          sign_in("ann")
          model = Model { added: model.added, closures: model.closures }
        }
        :fill_disk | :free_disk => {
          model.is_disk_full = action is :fill_disk
          set_disk_fault(if model.is_disk_full { :full } else { :ok }, optional: true)
        }
      }

      wait(35s)
      output = boat.stdout()
      for area in Area.all {
        line = output.lines().last_where(it => it.contains(area.name)) else ""
        expect line.cut(' ').0 == model.sign(area)
      }

      listed = enter("LIST")
      expect listed.lines()[1..].map(line => line.words().list()[..3].join(" ")) == model.listing()
    }
  })
}
