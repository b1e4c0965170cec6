// What boats and officials see when the disk fails or hangs over a closure.
import server/scenarios { becomes_true, consistently, set_disk_fault, wait }
import ./scenes {
  enter, launch_boat, news_for, official, receive, send, set_up_areas, set_up_open_areas, shows,
  sign_in, with_boat, with_server,
}

with scenarios

fn fail_to_save(commands: [Text]) {
  set_disk_fault(:full)
  for command in commands { expect enter(command) == "ERR not_saved" }
  set_disk_fault(:ok)
}

// Listens for long enough that one is due.
fn hears_heartbeats() -> Bool {
  _ = receive("listener")
  wait(6s)
  receive("listener").contains("HEARTBEAT")
}

// ## Stopping the heartbeats

test "while a closure can't be saved, no boat shows its area as open" {
  with_boat(boat => {
    set_disk_fault(:full)
    expect enter("CLOSE samish") == "ERR not_saved"
    wait(22s)
    expect consistently(1m, () => shows(boat, "UNKNOWN"))

    // It takes a notice for that area to end this.
    set_disk_fault(:ok)
    expect enter("CLOSE drayton") == "OK 4"
    expect consistently(30s, () => shows(boat, "UNKNOWN"))
    expect enter("CLOSE samish") == "OK 5" and enter("REOPEN samish") == "OK 6"
    expect becomes_true(30s, () => shows(boat, "OPEN"))
  })
}

test "while the disk hangs over a closure, no boat shows its area as open" {
  with_boat(boat => {
    set_disk_fault(:slow(1m))
    expect enter("CLOSE samish") == ""  // That waits for ten seconds.
    wait(12s)
    expect shows(boat, "UNKNOWN")
  })
}

test "after a closure's sync fails, its area is unknown until a command for it is saved" {
  with_boat(boat => {
    set_disk_fault(:error)
    expect enter("CLOSE samish") == "ERR maybe_saved"
    set_disk_fault(:ok)
    expect becomes_true(30s, () => enter("ADD samish") == "ERR area_exists")
    wait(22s)
    expect consistently(1m, () => shows(boat, "UNKNOWN"))

    expect enter("REOPEN samish") == "OK 4"
    expect becomes_true(30s, () => shows(boat, "OPEN"))
  })
}

test "a hung IMPOSE stops the heartbeats if any of its areas is open, and a hung LIFT doesn't" {
  with_server(() => {
    set_up_areas()
    set_disk_fault(:slow(1m))
    (command, stops) = each(
      ("IMPOSE rain drayton,samish", true),
      ("IMPOSE rain drayton", false),
      ("IMPOSE rain ALL", true),
      ("LIFT general drayton", false),
    )
    expect send("ann", "{command}\n", 3s) == ""
    expect hears_heartbeats() == not stops
  })
}

test "a hung IMPOSE of ALL stops the heartbeats for an area that was saved just ahead of it" {
  with_server(() => {
    for name in ["ann", "bo", "cy"] { sign_in(name) }
    expect enter("ADD drayton") == "OK 1"
    set_disk_fault(:slow(1s))
    expect send("ann", "ADD reef\n", 100ms) == "" and send("bo", "REOPEN reef\n", 100ms) == ""
    set_disk_fault(:slow(2m))
    expect send("cy", "IMPOSE storm ALL\n", 5s) == ""
    expect news_for("listener").has("AREA reef OPEN") and not hears_heartbeats()
  })
}

test "a closure that's slow, but saved in time, costs no heartbeat" {
  with_server(() => {
    set_up_areas()
    expect receive("boat").ends_with("HEARTBEAT 3 0\n")
    wait(3.5s)
    set_disk_fault(:slow(1.9s))
    expect enter("CLOSE samish") == "OK 4"
    expect receive("boat") == "HEARTBEAT 3 5000\nUPDATE 4 samish CLOSED\n"
  })
}

test "a failed command that closes no open area leaves the boats alone" {
  with_boat(boat => {
    set_disk_fault(:full)
    command = each("REOPEN drayton", "CLOSE drayton", "CLOSE samsih", "ADD willapa")
    expect enter(command).starts_with("ERR")
    expect consistently(1m, () => shows(boat, "OPEN"))
  })
}

// ## A closure that overlaps a reopening

// Has ann enter a reopening of samish, which the disk takes a second to save.
fn begin_slow_reopening() {
  sign_in("bo")
  set_disk_fault(:slow(1s))
  expect send("ann", "REOPEN samish\n", 100ms) == ""
}

test "a closure that hangs behind a slow reopening leaves its area unknown" {
  with_boat(boat => {
    if each(true, false) { expect enter("CLOSE samish") == "OK 4" }
    begin_slow_reopening()
    set_disk_fault(:slow(2m))
    expect send("bo", "CLOSE samish\n", 100ms) == ""
    expect send("ann", "", 2s).starts_with("OK") and shows(boat, "OPEN")

    wait(22s)
    expect consistently(1m, () => shows(boat, "UNKNOWN"))
    expect send("bo", "", 1m).starts_with("OK")
    expect becomes_true(30s, () => shows(boat, "CLOSED"))
  })
}

test "a closure that fails during a slow reopening leaves its area unknown" {
  with_boat(boat => {
    if each(true, false) { expect enter("CLOSE samish") == "OK 4" }
    begin_slow_reopening()
    set_disk_fault(:full)
    expect enter("CLOSE samish", "bo") == "ERR not_saved"
    expect send("ann", "", 2s).starts_with("OK") and shows(boat, "OPEN")

    wait(22s)
    expect consistently(1m, () => shows(boat, "UNKNOWN"))
  })
}

fn number_in(reply: Str) -> Int? { (try reply.trim().strip_prefix("OK ")).to_int() }

// Has ann enter one command and bo the next, and returns their replies and whether they overlapped.
fn enter_close_together(first: Str, second: Str) -> (Text, Text, Bool) {
  early = send("ann", "{first}\n", 100ms)
  reply = enter(second, "bo")
  (if early.is_empty() { send("ann", "", 10s) } else { early }, reply, early.is_empty())
}

test "however a closure races a reopening on a bad disk, no boat is left showing open" {
  set_time_limit(120s)
  with_boat(boat => {
    if each(true, false) { expect enter("CLOSE samish") == "OK 4" }
    is_closure_first = each(true, false)
    sign_in("bo")
    since = scenarios.checkpoint()
    set_disk_fault(:slow(1s), optional: true)
    (first, second, overlapped) = simulate(only: [:error, :slow], () => {
      commands = ["CLOSE samish", "REOPEN samish"]
      enter_close_together(commands[Int(not is_closure_first)], commands[Int(is_closure_first)])
    })

    (closure, reopening) = if is_closure_first { (first, second) } else { (second, first) }

    wait(35s)
    snapshot = receive("other")
    is_saved_open = snapshot.contains("AREA samish OPEN")
    if number_in(closure) is some(closed) {
      expect is_saved_open == snapshot.starts_with("SNAPSHOT {closed + 1} ")
    }

    // The simulation may kill the server after a failed sync, and a restart forgets the closure.
    is_forgotten = since.output().contains("feed on")
    is_replaced = is_closure_first and not overlapped and number_in(reopening) is not none
    is_in_doubt = number_in(closure) is none and not is_forgotten and not is_replaced
    expect shows(boat, "OPEN") == (is_saved_open and not is_in_doubt)
  })
}

// ## Clearing a failed closure

test "neither another cause nor a refusal clears a closure that failed" {
  with_boat(boat => {
    fail_to_save(["IMPOSE rain samish"])
    wait(20s)
    expect consistently(1m, () => shows(boat, "UNKNOWN"))
    expect enter("LIST samish") == "OK 1\nUNSAVED samish rain"

    expect enter("REOPEN samish") == "ERR unsaved_closure samish"
    expect enter("IMPOSE rain samish drayton") == "ERR reason_is_area drayton"
    expect enter("LIFT rain samish") == "ERR no_such_closure samish"
    expect not hears_heartbeats()
    expect enter("CLOSE samish") == "OK 4" and enter("LIST").ends_with("UNSAVED samish rain")
    expect enter("IMPOSE rain samish") == "OK 5" and not enter("LIST").contains("UNSAVED")
    expect hears_heartbeats()
  })
}

test "a closure of several areas that failed is cleared area by area" {
  with_server(() => {
    set_up_open_areas()
    fail_to_save(["IMPOSE rain cove,bay,cove"])
    expect enter("LIST") == "OK 2\nUNSAVED bay rain\nUNSAVED cove rain"
    expect enter("IMPOSE rain cove,spit") == "OK 8" and not hears_heartbeats()
    expect enter("LIST bay") == "OK 1\nUNSAVED bay rain"
    expect enter("IMPOSE rain bay") == "OK 9" and hears_heartbeats()
  })
}

test "an IMPOSE of ALL that failed is unsaved in each area, but not in one that's added later" {
  with_server(() => {
    set_up_areas()
    set_disk_fault(:full)
    expect enter("IMPOSE storm ALL") == "ERR not_saved" and not hears_heartbeats()
    set_disk_fault(:ok)
    expect enter("ADD reef") == "OK 4" and enter("REOPEN reef") == "OK 5"
    expect enter("LIST").lines()[2..] == ["UNSAVED drayton storm", "UNSAVED samish storm"]
    expect enter("IMPOSE storm samish") == "OK 6" and hears_heartbeats()
    expect enter("IMPOSE storm ALL") == "OK 9" and not enter("LIST").contains("UNSAVED")
  })
}

test "LIFT of ALL clears a failed closure only where it lifts that cause" {
  with_server(() => {
    set_up_open_areas()
    expect enter("IMPOSE storm bay") == "OK 7"
    fail_to_save(["IMPOSE storm bay,cove"])
    expect enter("LIFT storm ALL") == "OK 8"
    expect enter("LIST") == "OK 1\nUNSAVED cove storm" and not hears_heartbeats()
  })
}

// ## Lifting a cause where a closure is unsaved

test "a boat goes on showing closed when an unsaved closure blocks the lift of another cause" {
  with_boat(boat => {
    expect enter("IMPOSE algae samish") == "OK 4"
    set_disk_fault(:full)
    expect enter("IMPOSE rain samish") == "ERR not_saved"
    expect hears_heartbeats()

    set_disk_fault(:ok)
    expect enter("LIFT algae samish") == "ERR unsaved_closure samish"
    expect consistently(1m, () => shows(boat, "CLOSED"))
  })
}

test "a LIFT that would open an area with an unsaved closure is refused whole" {
  with_server(() => {
    set_up_open_areas()
    expect enter("IMPOSE rain bay,cove") == "OK 8"
    boat = launch_boat("boat", "bay cove")
    fail_to_save(["IMPOSE algae cove"])
    listed = enter("LIST")
    expect enter("LIFT rain bay,cove") == "ERR unsaved_closure cove"
    expect enter("LIFT rain ALL") == "ERR unsaved_closure cove"
    expect enter("LIFT rain cove,spit") == "ERR no_such_closure spit"
    expect enter("LIFT rain cove,reef") == "ERR no_such_area reef"

    refused = official("lift rain cove")
    expect refused.exit_code == 1 and refused.stdout == ""
    expect refused.stderr.trim()
      == "NOT ENTERED: that area has an UNSAVED closure (cove), so enter that closure again"
    expect enter("LIST") == listed
    expect boat.stdout().contains("CLOSED   bay: rain\nCLOSED   cove: rain\n-- current")
    expect not boat.stdout().contains("OPEN")

    expect enter("IMPOSE algae cove") == "OK 9"
    expect enter("LIFT rain ALL") == "OK 11 STILL_CLOSED cove"
  })
}

test "an unsaved closure blocks a REOPEN, but not a LIFT of its cause or one that opens nothing" {
  with_server(() => {
    set_up_open_areas()
    expect enter("CLOSE bay") == "OK 7" and enter("IMPOSE rain bay,cove") == "OK 9"
    fail_to_save(["IMPOSE algae bay", "IMPOSE rain cove heavy"])
    expect enter("REOPEN bay") == "ERR other_causes"
    expect enter("LIFT rain bay") == "OK 10 STILL_CLOSED bay"
    expect enter("REOPEN bay") == "ERR unsaved_closure bay"
    expect enter("LIFT rain cove") == "OK 11" and not enter("LIST").contains("cove")
  })
}

test "unsaved_closure names the first area that the lift would wrongly open" {
  with_server(() => {
    set_up_open_areas()
    expect enter("IMPOSE rain ALL") == "OK 9" and enter("CLOSE bay") == "OK 10"
    fail_to_save(["IMPOSE rain ALL", "IMPOSE algae ALL"])
    expect enter("LIFT rain bay,spit,cove") == "ERR unsaved_closure spit"
    expect enter("LIFT rain ALL") == "ERR unsaved_closure cove"
  })
}

test "however a lift races a closure on a bad disk, an area that's closed and UNSAVED stays closed" {
  with_server(() => {
    set_up_open_areas()
    for name in ["bo", "cy"] { sign_in(name) }
    (standing, lift) = each(
      ("IMPOSE rain bay", "LIFT rain bay"),
      ("IMPOSE rain bay", "LIFT rain ALL"),
      ("CLOSE bay", "REOPEN bay"),
    )
    expect enter(standing) == "OK 7"
    closure = each("IMPOSE algae cove,bay", "IMPOSE algae ALL")
    (first, second) = if each(true, false) { (lift, closure) } else { (closure, lift) }

    var must_stay_closed = false
    for (name, command) in [("ann", first), ("bo", second)] {
      set_disk_fault(each(:slow(3s), :full, :error), optional: true)
      _ = send(name, "{command}\n", 100ms)
      for _ in 0..(if name == "ann" { 1 } else { 10 }) {
        listed = enter("LIST bay", "cy")
        is_closed = listed.contains("CLOSURE bay")
        expect is_closed or not must_stay_closed
        if is_closed and listed.contains("UNSAVED bay algae") { must_stay_closed = true }
        wait(1s)
      }
    }
  })
}

test "a closure that's waiting for its turn behind a hung lift stops the heartbeats" {
  with_server(() => {
    set_up_open_areas()
    sign_in("bo")
    expect enter("IMPOSE rain bay") == "OK 7"
    boat = launch_boat("boat")
    expect becomes_true(1s, () => shows(boat, "OPEN", area: "cove"))

    set_disk_fault(:slow(1m))
    expect send("ann", "LIFT rain bay\n", 500ms) == ""
    expect send("bo", "IMPOSE algae ALL\n", 100ms) == ""
    expect becomes_true(22.9s, () => shows(boat, "UNKNOWN", area: "cove"))

    set_disk_fault(:ok)
    expect send("ann", "", 1m) == "OK 8\n" and send("bo", "", 10s) == "OK 11\n"
    expect becomes_true(30s, () => boat.stdout().contains("CLOSED   cove: algae\n"))
  })
}
