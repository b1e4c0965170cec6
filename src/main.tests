// The real server and real boats together, each on a machine of its own.
import tasks
import server/scenarios {
  HostProcess, becomes_true, consistently, heal_network, host, partition, power_loss,
  set_disk_fault, start, wait,
}
import ./scenes {
  enter, news_for, next_second, send, set_up_areas, set_up_open_areas, sign_in, token_of,
  with_server, launch_boat, receive,
}

with scenarios

// Returns each thing that the boat has shown for samish, in order.
fn signs(boat: HostProcess) -> List<Text> {
  output = boat.stdout()
  var words =
    output.lines().filter(line => line.contains("samish")).map(line => "{line.cut(' ').0}")
  words.dedup()
  words
}

fn shows(boat: HostProcess, sign: Str) -> Bool { signs(boat).last() == some("{sign}") }

fn with_boat(scene: fn(HostProcess)) {
  with_server(() => {
    set_up_areas()
    boat = launch_boat("boat", "samish")
    expect becomes_true(1s, () => shows(boat, "OPEN"))
    scene(boat)
  })
}

test "a boat stays current through a quiet spell, and follows each notice" {
  with_boat(boat => {
    wait(5m)
    expect enter("CLOSE samish algae") == "OK 4" and shows(boat, "CLOSED")
    expect enter("REOPEN samish") == "OK 5"
    expect signs(boat) == ["UNKNOWN", "OPEN", "CLOSED", "OPEN"]
  })
}

test "a boat that's out of range stops showing open, and learns of a closure when it's back" {
  with_boat(boat => {
    other = launch_boat("other", "samish")
    partition([host("boat")])
    expect enter("CLOSE samish") == "OK 4" and shows(other, "CLOSED")
    wait(20s)
    expect shows(boat, "UNKNOWN")

    wait(2m)
    heal_network()
    wait(21s)
    expect signs(boat) == ["UNKNOWN", "OPEN", "UNKNOWN", "CLOSED"]
  })
}

test "a boat that was frozen doesn't trust the heartbeats that piled up" {
  with_boat(boat => {
    host("boat").pause(1m)
    wait(65s)
    expect signs(boat) == ["UNKNOWN", "OPEN", "UNKNOWN", "OPEN"]
    expect boat.stdout().contains("no recent heartbeat")
  })
}

test "a boat starts again once the server's slow clock has lost fifteen seconds" {
  with_boat(boat => {
    scenarios.main_host().set_clock_speed(90)
    wait(2m)
    expect signs(boat) == ["UNKNOWN", "OPEN"]
    wait(1m)
    expect signs(boat) == ["UNKNOWN", "OPEN", "UNKNOWN", "OPEN"]
  })
}

test "a boat recovers from the server's power cut" {
  with_boat(boat => {
    power_loss()
    wait(20s)
    expect shows(boat, "UNKNOWN")
    start([])
    expect becomes_true(21s, () => shows(boat, "OPEN"))

    sign_in("bo")
    expect enter("CLOSE samish", "bo") == "OK 4" and shows(boat, "CLOSED")
  })
}

test "while a closure can't be saved, no boat shows its area as open" {
  with_boat(boat => {
    set_disk_fault(:full)
    expect enter("CLOSE samish") == "ERR not_saved"
    wait(22s)
    expect consistently(1m, () => shows(boat, "UNKNOWN"))

    // It takes a notice for that area to end this.
    set_disk_fault(:ok)
    expect enter("CLOSE drayton") == "OK 4"
    expect consistently(30s, () => shows(boat, "UNKNOWN"))
    expect enter("CLOSE samish") == "OK 5" and enter("REOPEN samish") == "OK 6"
    expect becomes_true(30s, () => shows(boat, "OPEN"))
  })
}

test "nor while the disk hangs over it" {
  with_boat(boat => {
    set_disk_fault(:slow(1m))
    expect enter("CLOSE samish") == ""  // That waits for ten seconds.
    wait(12s)
    expect shows(boat, "UNKNOWN")
  })
}

// Has ann enter a reopening of samish, which the disk takes a second to save.
fn begin_slow_reopening() {
  sign_in("bo")
  set_disk_fault(:slow(1s))
  expect send("ann", "REOPEN samish\n", 100ms) == ""
}

test "nor if the closure is entered while a reopening is being saved, and then hangs" {
  with_boat(boat => {
    if each(true, false) { expect enter("CLOSE samish") == "OK 4" }
    begin_slow_reopening()
    set_disk_fault(:slow(2m))
    expect send("bo", "CLOSE samish\n", 100ms) == ""
    expect send("ann", "", 2s).starts_with("OK") and shows(boat, "OPEN")

    wait(22s)
    expect consistently(1m, () => shows(boat, "UNKNOWN"))
    expect send("bo", "", 1m).starts_with("OK")
    expect becomes_true(30s, () => shows(boat, "CLOSED"))
  })
}

test "nor if that closure fails, and the reopening is saved afterward" {
  with_boat(boat => {
    if each(true, false) { expect enter("CLOSE samish") == "OK 4" }
    begin_slow_reopening()
    set_disk_fault(:full)
    expect enter("CLOSE samish", "bo") == "ERR not_saved"
    expect send("ann", "", 2s).starts_with("OK") and shows(boat, "OPEN")

    wait(22s)
    expect consistently(1m, () => shows(boat, "UNKNOWN"))
  })
}

test "nor after a failed sync, or a command for that area that's refused" {
  with_boat(boat => {
    set_disk_fault(:error)
    expect enter("CLOSE samish") == "ERR maybe_saved"
    set_disk_fault(:ok)
    expect becomes_true(30s, () => enter("ADD samish") == "ERR area_exists")
    wait(22s)
    expect consistently(1m, () => shows(boat, "UNKNOWN"))

    expect enter("REOPEN samish") == "OK 4"
    expect becomes_true(30s, () => shows(boat, "OPEN"))
  })
}

// Listens for long enough that one is due.
fn hears_heartbeats() -> Bool {
  _ = receive("listener")
  wait(6s)
  receive("listener").contains("HEARTBEAT")
}

test "nor can another cause be lifted from an area whose closure failed" {
  with_boat(boat => {
    expect enter("IMPOSE algae samish") == "OK 4"
    set_disk_fault(:full)
    expect enter("IMPOSE rain samish") == "ERR not_saved"
    expect hears_heartbeats()

    set_disk_fault(:ok)
    expect enter("LIFT algae samish") == "ERR unsaved_closure samish"
    expect consistently(1m, () => shows(boat, "CLOSED"))
  })
}

test "neither another cause nor a refusal clears a closure that failed" {
  with_boat(boat => {
    fail_to_save(["IMPOSE rain samish"])
    wait(20s)
    expect consistently(1m, () => shows(boat, "UNKNOWN"))
    expect enter("LIST samish") == "OK 1\nUNSAVED samish rain"

    expect enter("REOPEN samish") == "ERR unsaved_closure samish"
    expect enter("IMPOSE rain samish drayton") == "ERR reason_is_area drayton"
    expect enter("LIFT rain samish") == "ERR no_such_closure samish"
    expect not hears_heartbeats()
    expect enter("CLOSE samish") == "OK 4" and enter("LIST").ends_with("UNSAVED samish rain")
    expect enter("IMPOSE rain samish") == "OK 5" and not enter("LIST").contains("UNSAVED")
    expect hears_heartbeats()
  })
}

test "a closure of several areas that failed is cleared area by area" {
  with_server(() => {
    set_up_open_areas()
    set_disk_fault(:full)
    expect enter("IMPOSE rain cove,bay,cove") == "ERR not_saved"
    set_disk_fault(:ok)
    expect enter("LIST") == "OK 2\nUNSAVED bay rain\nUNSAVED cove rain"
    expect enter("IMPOSE rain cove,spit") == "OK 8" and not hears_heartbeats()
    expect enter("LIST bay") == "OK 1\nUNSAVED bay rain"
    expect enter("IMPOSE rain bay") == "OK 9" and hears_heartbeats()
  })
}

test "a hung IMPOSE stops the heartbeats if any of its areas is open, and a hung LIFT doesn't" {
  with_server(() => {
    set_up_areas()
    set_disk_fault(:slow(1m))
    (command, stops) = each(
      ("IMPOSE rain drayton,samish", true),
      ("IMPOSE rain drayton", false),
      ("IMPOSE rain ALL", true),
      ("LIFT general drayton", false),
    )
    expect send("ann", "{command}\n", 3s) == ""
    expect hears_heartbeats() == not stops
  })
}

test "an IMPOSE of ALL that failed is unsaved in each area, but not in one that's added later" {
  with_server(() => {
    set_up_areas()
    set_disk_fault(:full)
    expect enter("IMPOSE storm ALL") == "ERR not_saved" and not hears_heartbeats()
    set_disk_fault(:ok)
    expect enter("ADD reef") == "OK 4" and enter("REOPEN reef") == "OK 5"
    expect enter("LIST").lines()[2..] == ["UNSAVED drayton storm", "UNSAVED samish storm"]
    expect enter("IMPOSE storm samish") == "OK 6" and hears_heartbeats()
    expect enter("IMPOSE storm ALL") == "OK 9" and not enter("LIST").contains("UNSAVED")
  })
}

test "LIFT of ALL clears a failed closure only where it lifts that cause" {
  with_server(() => {
    set_up_open_areas()
    expect enter("IMPOSE storm bay") == "OK 7"
    set_disk_fault(:full)
    expect enter("IMPOSE storm bay,cove") == "ERR not_saved"
    set_disk_fault(:ok)
    expect enter("LIFT storm ALL") == "OK 8"
    expect enter("LIST") == "OK 1\nUNSAVED cove storm" and not hears_heartbeats()
  })
}

test "a hung IMPOSE of ALL stops the heartbeats for an area that was saved just ahead of it" {
  with_server(() => {
    for name in ["ann", "bo", "cy"] { sign_in(name) }
    expect enter("ADD drayton") == "OK 1"
    set_disk_fault(:slow(1s))
    expect send("ann", "ADD reef\n", 100ms) == "" and send("bo", "REOPEN reef\n", 100ms) == ""
    set_disk_fault(:slow(2m))
    expect send("cy", "IMPOSE storm ALL\n", 5s) == ""
    expect news_for("listener").has("AREA reef OPEN") and not hears_heartbeats()
  })
}

test "a closure that's slow, but saved in time, costs no heartbeat" {
  with_server(() => {
    set_up_areas()
    expect receive("boat").ends_with("HEARTBEAT 3 0\n")
    wait(3.5s)
    set_disk_fault(:slow(1.9s))
    expect enter("CLOSE samish") == "OK 4"
    expect receive("boat") == "HEARTBEAT 3 5000\nUPDATE 4 samish CLOSED\n"
  })
}

test "other commands that can't be saved leave the boats alone" {
  with_boat(boat => {
    set_disk_fault(:full)
    command = each("REOPEN drayton", "CLOSE drayton", "CLOSE samsih", "ADD willapa")
    expect enter(command).starts_with("ERR")
    expect consistently(1m, () => shows(boat, "OPEN"))
  })
}

test "whatever fails, no boat shows an area as open twenty seconds after its closure" {
  with_boat(boat => {
    (reply, newcomer) =
      simulate(() => tasks.all(() => enter("CLOSE samish"), () => launch_boat("new", "samish")))
    if reply != "OK 4" { return }

    wait(20s)
    for each_boat in [boat, newcomer] {
      if each_boat.exit_code() is not none { continue }  // The simulation killed it.
      expect not shows(each_boat, "OPEN")
      expect becomes_true(30s, () => shows(each_boat, "CLOSED"))
    }
  })
}

fn number_in(reply: Str) -> Int? { (try reply.trim().strip_prefix("OK ")).to_int() }

// Has ann enter one command and bo the next, and returns their replies and whether they overlapped.
fn enter_close_together(first: Str, second: Str) -> (Text, Text, Bool) {
  early = send("ann", "{first}\n", 100ms)
  reply = enter(second, "bo")
  (if early.is_empty() { send("ann", "", 10s) } else { early }, reply, early.is_empty())
}

test "however a closure races a reopening on a bad disk, no boat is left showing open" {
  set_time_limit(120s)
  with_boat(boat => {
    if each(true, false) { expect enter("CLOSE samish") == "OK 4" }
    is_closure_first = each(true, false)
    sign_in("bo")
    since = scenarios.checkpoint()
    set_disk_fault(:slow(1s), optional: true)
    (first, second, overlapped) = simulate(only: [:error, :slow], () => {
      commands = ["CLOSE samish", "REOPEN samish"]
      enter_close_together(commands[Int(not is_closure_first)], commands[Int(is_closure_first)])
    })

    (closure, reopening) = if is_closure_first { (first, second) } else { (second, first) }

    wait(35s)
    snapshot = receive("other")
    is_saved_open = snapshot.contains("AREA samish OPEN")
    if number_in(closure) is some(closed) {
      expect is_saved_open == snapshot.starts_with("SNAPSHOT {closed + 1} ")
    }

    // The simulation may kill the server after a failed sync, and a restart forgets the closure.
    is_forgotten = since.output().contains("feed on")
    is_replaced = is_closure_first and not overlapped and number_in(reopening) is not none
    is_in_doubt = number_in(closure) is none and not is_forgotten and not is_replaced
    expect shows(boat, "OPEN") == (is_saved_open and not is_in_doubt)
  })
}

type Area = samish | drayton
type Cause = algae | general | rain
type Areas = List<Area> where 1 <= it.size <= 3

type Action =
  | add(Area)
  | close(Area)
  | reopen(Area)
  | impose(Cause, Areas)
  | lift(Cause, Areas)
  | impose_all(Cause)
  | lift_all(Cause)
  | reconnect
  | restart
  | fill_disk
  | free_disk

type Actions = List<Action> where it.size <= 10

// What the spec and NOTES.md say, with no numbers or messages.
data Model {
  added: Set<Area> = Set(),
  closures: Set<(Area, Cause)> = Set(),
  lost_closures: Set<(Area, Cause)> = Set(),
  is_disk_full: Bool = false,
}

fn Model.is_closed(self, area: Area) -> Bool { Cause.all.any(it => @closures.has((area, it))) }

fn Model.sign(self, area: Area) -> Str {
  is_in_doubt = @lost_closures.any(((lost, _)) => not @is_closed(lost))
  if @is_closed(area) { return "CLOSED" }
  if @added.has(area) and not is_in_doubt { "OPEN" } else { "UNKNOWN" }
}

fn Model.allows(self, verb: Str, cause: Cause, area: Area) -> Bool {
  others = Cause.all.filter(it => it != cause)
  would_be_open = verb is "LIFT" | "REOPEN" and not others.any(it => @closures.has((area, it)))
  if would_be_open and others.any(it => @lost_closures.has((area, it))) { return false }

  match verb {
    "ADD" => not @added.has(area)
    "LIFT" => @closures.has((area, cause))
    "REOPEN" => {
      @added.has(area) and not @closures.has((area, :algae)) and not @closures.has((area, :rain))
    }
    else => @added.has(area)
  }
}

fn Model.enter(edit self, verb: Str, cause: Cause, areas: [Area]) {
  names = areas.map(area => area.name).join(",")
  reply =
    enter(if verb is "IMPOSE" | "LIFT" { "{verb} {cause.name} {names}" } else { "{verb} {names}" })
  @follow(reply, verb, cause, areas, is_valid: areas.all(area => @allows(verb, cause, area)))
}

fn Model.enter_for_all(edit self, verb: Str, cause: Cause) {
  areas = Area.all.filter(area => {
    if verb == "IMPOSE" { @added.has(area) } else { @closures.has((area, cause)) }
  })

  is_valid =
    cause is not :general and not areas.is_empty() and areas.all(area => @allows(verb, cause, area))
  @follow(enter("{verb} {cause.name} ALL"), verb, cause, areas, is_valid)
}

fn Model.follow(edit self, reply: Str, verb: Str, cause: Cause, areas: [Area], is_valid: Bool) {
  expect reply.starts_with("OK") == (is_valid and not @is_disk_full)
  for area in areas {
    key = (area, cause)
    if reply.starts_with("OK") {
      @added.add(area)
      if verb is "REOPEN" | "LIFT" { @closures.swap_remove(key) } else { @closures.add(key) }
      @lost_closures.swap_remove(key)
    } else if verb is "CLOSE" | "IMPOSE" and is_valid {
      @lost_closures.add(key)
    }
  }
}

// The first three words of each line that LIST gives after its count.
fn Model.listing(self) -> List<Text> {
  standing = @closures.map(((area, cause)) => "CLOSURE {area.name} {cause.name}")
  lost = @lost_closures.map(((area, cause)) => "UNSAVED {area.name} {cause.name}")
  standing.sorted() + lost.sorted()
}

test "a boat's board and LIST agree with a plain model" (actions: Actions) {
  expect_agreement(actions)
}

// Random actions seldom get this far by themselves.
test "they also agree with it after a closure of a closed area has failed" (
  standing: Cause,
  lost: Cause,
  actions: Actions,
) {
  start: List<Action> = [
    :impose(standing, [:samish]),
    :fill_disk,
    :impose(lost, [:samish]),
    :free_disk,
  ]
  expect_agreement(start + actions)
}

fn expect_agreement(actions: [Action]) {
  with_server(() => {
    sign_in("ann")
    expect enter("ADD samish") == "OK 1" and enter("REOPEN samish") == "OK 2"
    var model = Model { added: Set.of([Area.samish]) }
    boat = launch_boat("boat", "samish drayton")
    for action in actions {
      match action {
        :add(area) => model.enter("ADD", :general, [area])
        :close(area) => model.enter("CLOSE", :general, [area])
        :reopen(area) => model.enter("REOPEN", :general, [area])
        :impose(cause, areas) => model.enter("IMPOSE", cause, areas)
        :lift(cause, areas) => model.enter("LIFT", cause, areas)
        :impose_all(cause) => model.enter_for_all("IMPOSE", cause)
        :lift_all(cause) => model.enter_for_all("LIFT", cause)
        :reconnect => host("boat").pause(25s)
        :restart => {
          power_loss()
          set_disk_fault(:ok)
          start([])
          sign_in("ann")
          model = Model { added: model.added, closures: model.closures }
        }
        :fill_disk | :free_disk => {
          model.is_disk_full = action is :fill_disk
          set_disk_fault(if model.is_disk_full { :full } else { :ok }, optional: true)
        }
      }

      wait(35s)
      output = boat.stdout()
      for area in Area.all {
        line = output.lines().last_where(it => it.contains(area.name)) else ""
        expect line.cut(' ').0 == model.sign(area)
      }

      listed = enter("LIST")
      expect listed.lines()[1..].map(line => line.words().list()[..3].join(" ")) == model.listing()
    }
  })
}

fn official(arguments: Str, given_token: Str = token_of("ann")) -> scenarios.CommandResult {
  scenarios.run_command("TOKEN={given_token} --desk 7001 {arguments}", program: "official")
}

test "an official's tool closes, reopens and adds areas" {
  with_boat(boat => {
    expect official("close samish 'toxic algae'").stdout.trim() == "entered as update 4"
    expect becomes_true(1s, () => boat.stdout().contains("CLOSED   samish: toxic algae\n"))
    expect official("reopen samish").exit_code == 0 and official("add willapa").exit_code == 0
    expect becomes_true(1s, () => shows(boat, "OPEN"))
  })
}

test "the tool says when a notice wasn't entered, or may not have been" {
  with_boat(_ => {
    misspelled = official("close samsih")
    expect misspelled.exit_code == 1 and misspelled.stderr.contains("no area with that name")
    stranger = official("reopen drayton", given_token: "guess")
    expect stranger.exit_code == 1 and stranger.stderr.contains("the token was refused")
    expect official("close Samish").stderr.contains("lower-case letters")
    expect official("close samish 'rain\nREOPEN drayton'").exit_code == 2

    set_disk_fault(:slow(1m))
    unanswered = official("close samish")
    expect unanswered.exit_code == 1 and unanswered.stderr.contains("NOT CONFIRMED")
  })
}

test "the tool imposes, lists and lifts causes" {
  with_server(() => {
    set_up_open_areas()
    expect official("list").stdout == "" and official("list").exit_code == 0
    expect official("impose algae bay 'domoic acid'").stdout == "entered as update 7\n"
    expect official("impose rain cove,bay").stdout == "entered as update 9\n"
    for (area, count) in [("", 3), ("bay", 2)] {
      listed = official("list {area}")
      expect listed.exit_code == 0 and "OK {count}\n{listed.stdout}" == "{enter("LIST {area}")}\n"
    }

    _ = news_for("feed")
    lifted = official("lift rain bay,cove")
    expect lifted.exit_code == 0 and lifted.stdout == "entered as update 11\nstill closed: bay\n"
    expect news_for("feed") == ["UPDATE 10 bay CLOSED algae (domoic acid)", "UPDATE 11 cove OPEN"]
    expect official("lift algae bay").stdout == "entered as update 12\n"
  })
}

test "the tool explains each refusal of those, with its area" {
  with_server(() => {
    set_up_open_areas()
    for i in 1..=8 { expect enter("IMPOSE c{i} bay") == "OK {6 + i}" }
    refusals: List<(Text, Text)> = [
      ("impose oil spit,covr", "NOT ENTERED: there's no area with that name (covr)"),
      ("impose oil spit,bay", "NOT ENTERED: that area already has 8 causes besides general (bay)"),
      ("impose oil spit{",spit".repeat(100)}", "NOT ENTERED: a command can name at most 100 areas"),
      ("lift c1 bay,cove", "NOT ENTERED: that area isn't closed for that cause (cove)"),
      (
        "reopen bay",
        "NOT ENTERED: that area is closed for other causes, which have to be lifted (bay)",
      ),
      ("list covr", "NOT LISTED: there's no area with that name (covr)"),
    ]
    for (arguments, words) in refusals {
      refused = official(arguments)
      expect refused.exit_code == 1 and refused.stdout == "" and refused.stderr.contains(words)
    }

    // The first would otherwise close only spit, with "cove" for its reason.
    for arguments in ["impose oil 'spit cove'", "impose oil spit,", "lift 'c1 bay\nLIFT c2' bay"] {
      mistaken = official(arguments)
      expect mistaken.exit_code == 2 and mistaken.stderr.contains("lower-case letters")
    }

    expect news_for("feed")[0] == "SNAPSHOT 14 3"
  })
}

test "the tool imposes and lifts a cause in ALL areas" {
  with_server(() => {
    set_up_open_areas()
    algae_at = next_second()
    expect enter("IMPOSE algae bay domoic acid") == "OK 7"
    expect enter("IMPOSE storm ALL gale") == "OK 10"
    expect enter("ADD reef") == "OK 11" and enter("REOPEN reef") == "OK 12"
    expect enter("LIFT storm cove") == "OK 13"

    _ = news_for("feed")
    lifted = official("lift storm ALL")
    expect lifted.exit_code == 0 and lifted.stdout == "entered as update 15\nstill closed: bay\n"
    expect news_for("feed") == ["UPDATE 14 bay CLOSED algae (domoic acid)", "UPDATE 15 spit OPEN"]

    oil_at = next_second()
    imposed = official("impose oil ALL 'tanker aground'")
    expect imposed.exit_code == 0 and imposed.stdout == "entered as update 19\n"
    areas: List<Text> = ["bay", "cove", "reef", "spit"]
    oil = areas.map(area => "CLOSURE {area} oil ann {oil_at} tanker aground").join("\n")
    expect enter("LIST") == "OK 5\nCLOSURE bay algae ann {algae_at} domoic acid\n{oil}"
  })
}

test "the tool mentions ALL in its help, and explains its refusals" {
  with_server(() => {
    for verb in ["impose", "lift"] {
      expect official("--help").stdout.lines().any(it => it.contains(verb) and it.contains("ALL"))
    }

    not_general = "general keeps new and disused areas closed, so it can't be used with ALL"
    refusals: List<(Text, Text)> = [
      ("impose oil ALL", "there are no areas"),
      ("lift oil ALL", "no area is closed for that cause"),
      ("impose general ALL", not_general),
      ("lift general ALL", not_general),
      ("impose oil all", "there's no area with that name (all)"),
    ]
    for (arguments, words) in refusals {
      refused = official(arguments)
      expect refused.exit_code == 1 and refused.stdout == ""
      expect refused.stderr.contains("NOT ENTERED: {words}")
    }

    for arguments in ["impose oil ALL,bay", "lift oil bay,ALL", "close ALL", "list ALL"] {
      mistaken = official(arguments)
      expect mistaken.exit_code == 2 and mistaken.stderr.contains("lower-case letters")
    }
  })
}

test "the tool says to put commas between areas" {
  with_server(() => {
    set_up_open_areas()
    (arguments, word) =
      each(("impose storm bay cove", "cove"), ("close bay cove", "cove"), ("close bay ALL", "ALL"))
    refused = official(arguments)
    expect refused.exit_code == 1 and refused.stdout == ""
    expect refused.stderr.trim()
      == "NOT ENTERED: the reason only names areas ({word}), so put commas between areas in impose"
    expect enter("LIST") == "OK 0"
  })
}

// ## Lifting a cause where a closure is unsaved

fn fail_to_save(commands: [Text]) {
  set_disk_fault(:full)
  for command in commands { expect enter(command) == "ERR not_saved" }
  set_disk_fault(:ok)
}

test "a LIFT that would open an area with an unsaved closure is refused whole" {
  with_server(() => {
    set_up_open_areas()
    expect enter("IMPOSE rain bay,cove") == "OK 8"
    boat = launch_boat("boat", "bay cove")
    fail_to_save(["IMPOSE algae cove"])
    listed = enter("LIST")
    expect enter("LIFT rain bay,cove") == "ERR unsaved_closure cove"
    expect enter("LIFT rain ALL") == "ERR unsaved_closure cove"
    expect enter("LIFT rain cove,spit") == "ERR no_such_closure spit"
    expect enter("LIFT rain cove,reef") == "ERR no_such_area reef"

    refused = official("lift rain cove")
    expect refused.exit_code == 1 and refused.stdout == ""
    expect refused.stderr.trim()
      == "NOT ENTERED: that area has an UNSAVED closure (cove), so enter that closure again"
    expect enter("LIST") == listed
    expect boat.stdout().contains("CLOSED   bay: rain\nCLOSED   cove: rain\n-- current")
    expect not boat.stdout().contains("OPEN")

    expect enter("IMPOSE algae cove") == "OK 9"
    expect enter("LIFT rain ALL") == "OK 11 STILL_CLOSED cove"
  })
}

test "so is a REOPEN, but not a LIFT that leaves the area closed or is for the same cause" {
  with_server(() => {
    set_up_open_areas()
    expect enter("CLOSE bay") == "OK 7" and enter("IMPOSE rain bay,cove") == "OK 9"
    fail_to_save(["IMPOSE algae bay", "IMPOSE rain cove heavy"])
    expect enter("REOPEN bay") == "ERR other_causes"
    expect enter("LIFT rain bay") == "OK 10 STILL_CLOSED bay"
    expect enter("REOPEN bay") == "ERR unsaved_closure bay"
    expect enter("LIFT rain cove") == "OK 11" and not enter("LIST").contains("cove")
  })
}

test "the refusal names the first such area" {
  with_server(() => {
    set_up_open_areas()
    expect enter("IMPOSE rain ALL") == "OK 9" and enter("CLOSE bay") == "OK 10"
    fail_to_save(["IMPOSE rain ALL", "IMPOSE algae ALL"])
    expect enter("LIFT rain bay,spit,cove") == "ERR unsaved_closure spit"
    expect enter("LIFT rain ALL") == "ERR unsaved_closure cove"
  })
}

test "however a lift races a closure on a bad disk, an area that's closed and UNSAVED stays closed" {
  with_server(() => {
    set_up_open_areas()
    for name in ["bo", "cy"] { sign_in(name) }
    (standing, lift) = each(
      ("IMPOSE rain bay", "LIFT rain bay"),
      ("IMPOSE rain bay", "LIFT rain ALL"),
      ("CLOSE bay", "REOPEN bay"),
    )
    expect enter(standing) == "OK 7"
    closure = each("IMPOSE algae cove,bay", "IMPOSE algae ALL")
    (first, second) = if each(true, false) { (lift, closure) } else { (closure, lift) }

    var must_stay_closed = false
    for (name, command) in [("ann", first), ("bo", second)] {
      set_disk_fault(each(:slow(3s), :full, :error), optional: true)
      _ = send(name, "{command}\n", 100ms)
      for _ in 0..(if name == "ann" { 1 } else { 10 }) {
        listed = enter("LIST bay", "cy")
        is_closed = listed.contains("CLOSURE bay")
        expect is_closed or not must_stay_closed
        if is_closed and listed.contains("UNSAVED bay algae") { must_stay_closed = true }
        wait(1s)
      }
    }
  })
}
