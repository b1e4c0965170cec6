// The real server and real boats together, each on a machine of its own.
import tasks
import server/scenarios {
  becomes_true, heal_network, host, partition, power_loss, run_command, start, wait,
}
import ./scenes {
  enter, launch_boat, set_up_open_areas, shows, sign_in, signs, token_of, with_boat, with_server,
}

with scenarios

test "a boat stays current through a quiet spell, and follows each notice" {
  with_boat(boat => {
    wait(5m)
    expect enter("CLOSE samish algae") == "OK 4" and shows(boat, "CLOSED")
    expect enter("REOPEN samish") == "OK 5"
    expect signs(boat) == ["UNKNOWN", "OPEN", "CLOSED", "OPEN"]
  })
}

test "a boat that's out of range stops showing open, and learns of a closure when it's back" {
  with_boat(boat => {
    other = launch_boat("other", "samish")
    partition([host("boat")])
    expect enter("CLOSE samish") == "OK 4" and shows(other, "CLOSED")
    wait(20s)
    expect shows(boat, "UNKNOWN")

    wait(2m)
    heal_network()
    wait(21s)
    expect signs(boat) == ["UNKNOWN", "OPEN", "UNKNOWN", "CLOSED"]
  })
}

test "a boat that was frozen doesn't trust the heartbeats that piled up" {
  with_boat(boat => {
    host("boat").pause(1m)
    wait(65s)
    expect signs(boat) == ["UNKNOWN", "OPEN", "UNKNOWN", "OPEN"]
    expect boat.stdout().contains("no recent heartbeat")
  })
}

test "a boat starts again once the server's slow clock has lost fifteen seconds" {
  with_boat(boat => {
    scenarios.main_host().set_clock_speed(90)
    wait(2m)
    expect signs(boat) == ["UNKNOWN", "OPEN"]
    wait(1m)
    expect signs(boat) == ["UNKNOWN", "OPEN", "UNKNOWN", "OPEN"]
  })
}

test "a boat recovers from the server's power cut" {
  with_boat(boat => {
    power_loss()
    wait(20s)
    expect shows(boat, "UNKNOWN")
    start([])
    expect becomes_true(21s, () => shows(boat, "OPEN"))

    sign_in("bo")
    expect enter("CLOSE samish", "bo") == "OK 4" and shows(boat, "CLOSED")
  })
}

test "whatever fails, no boat shows an area as open twenty seconds after its closure" {
  with_boat(boat => {
    (reply, newcomer) =
      simulate(() => tasks.all(() => enter("CLOSE samish"), () => launch_boat("new", "samish")))
    if reply != "OK 4" { return }

    wait(20s)
    for each_boat in [boat, newcomer] {
      if each_boat.exit_code() is not none { continue }  // The simulation killed it.
      expect not shows(each_boat, "OPEN")
      expect becomes_true(30s, () => shows(each_boat, "CLOSED"))
    }
  })
}

test "a second server on the same data doesn't start, nor does one with no officials" {
  with_server(() => {
    set_up_open_areas()
    ports = "--listen 0.0.0.0:8091 --desk 7002"
    expect run_command("OFFICIALS=ann:{token_of("ann")} {ports}").exit_code == 3
    expect run_command("OFFICIALS= {ports}").exit_code == 2
    expect enter("CLOSE bay") == "OK 7"
  })
}
