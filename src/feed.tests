import tasks
import server/scenarios { checkpoint, send_sigterm, wait, write_bytes }
import ./scenes {
  enter, news_for, receive, send, set_up_areas, sign_in, token_of, with_server, without_heartbeats,
}
import ./state { kept_notices }

with scenarios

test "a boat gets a snapshot, a heartbeat, and then each update" {
  with_server(() => {
    set_up_areas()
    expect receive("boat")
      == "SNAPSHOT 3 2\nAREA drayton CLOSED sewage spill\nAREA samish OPEN\nHEARTBEAT 3 0\n"

    expect enter("CLOSE samish toxic algae") == "OK 4"
    expect receive("boat") == "UPDATE 4 samish CLOSED toxic algae\n"
    expect enter("REOPEN drayton") == "OK 5" and enter("ADD willapa") == "OK 6"
    expect receive("boat") == "UPDATE 5 drayton OPEN\nUPDATE 6 willapa CLOSED\n"
  })
}

test "a heartbeat comes every five seconds with the latest number, however busy the feed is" {
  with_server(() => {
    sign_in("ann")
    expect receive("boat") == "SNAPSHOT 0 0\nHEARTBEAT 0 0\n"
    wait(10s)
    expect receive("boat") == "HEARTBEAT 0 5000\nHEARTBEAT 0 10000\n"

    for number in 1..=60 { expect enter("ADD area-{number}") == "OK {number}" }
    lines = receive("boat").lines().map(line => "{line}")
    at = lines.find_where(line => line.starts_with("HEARTBEAT")) else panic("no heartbeat")
    expect lines[at] == "HEARTBEAT {at} 15000"
  })
}

test "a closure that's entered while boats connect reaches each of them once" {
  with_server(() => {
    set_up_areas()
    simulate(only: [], () => {
      (reply, firsts) =
        tasks.all(() => enter("CLOSE samish"), () => tasks.map_index(3, i => receive("boat-{i}")))
      expect reply == "OK 4"

      drayton = "AREA drayton CLOSED sewage spill"
      for i, first in firsts {
        lines = without_heartbeats(first + receive("boat-{i}"))
        expect lines == ["SNAPSHOT 4 2", drayton, "AREA samish CLOSED"]
          or lines == ["SNAPSHOT 3 2", drayton, "AREA samish OPEN", "UPDATE 4 samish CLOSED"]
      }
    })
  })
}

// Enters that many long closures of samish, a hundred at a time. The boat named "prompt" has to
// get each hundred at once.
fn flood(first: Int, hundreds: Int) {
  reason = "x".repeat(200)
  for round in 0..hundreds {
    start = first + 100 * round
    expect send("ann", "CLOSE samish {reason}\n".repeat(100)).ends_with("OK {start + 99}\n")
    expect news_for("prompt")
      == List.filled_by(100, i => "UPDATE {start + i} samish CLOSED {reason}")
  }
}

test "a stalled boat holds up nobody, and catches up if it can" {
  with_server(() => {
    set_up_areas()
    for boat in ["stalled", "prompt"] { expect receive(boat).starts_with("SNAPSHOT 3") }
    flood(4, hundreds: 21)  // That's more than one for each of the most areas.

    lines = news_for("stalled")
    expect lines.size == 2_100
    for i, line in lines { expect line.starts_with("UPDATE {4 + i} ") }
  })
}

test "the longest batch fits in the memory that a boat is allowed" {
  notice = Notice { area: "x".repeat(64), status: :closed("x".repeat(200)) }
  longest = Message.update(999_999_999, notice).line()
  expect kept_notices * longest.size <= options.memory_per_connection
}

test "a boat that's too far behind is disconnected, and isn't sent a feed with a hole in it" {
  with_server(() => {
    set_up_areas()
    for boat in ["stalled", "prompt"] { expect receive(boat).starts_with("SNAPSHOT 3") }
    flood(4, hundreds: kept_notices / 100 + 5)

    reply = write_bytes("stalled", "", 1s)
    lines = without_heartbeats(reply.bytes().utf8_lossy())
    expect reply.is_closed() and 0 < lines.size < 500
    for i, line in lines { expect line.starts_with("UPDATE {4 + i} ") }
  })
}

test "a boat is disconnected once nothing could be written to it for thirty seconds" {
  with_server(() => {
    set_up_areas()
    for boat in ["stalled", "prompt"] { expect receive(boat).starts_with("SNAPSHOT 3") }
    flood(4, hundreds: 4)  // This takes a second, and ends with the boat's buffer full.

    (stall, is_dropped) = each((28s, false), (31s, true))
    wait(stall)
    reply = write_bytes("stalled", "", 1s)
    expect reply.is_closed() == is_dropped
    expect reply.bytes().contains("UPDATE 403 ") == not is_dropped
    expect enter("REOPEN samish") == "OK 404"
    expect news_for("prompt") == ["UPDATE 404 samish OPEN"]
  })
}

test "the feed takes no commands" {
  with_server(() => {
    set_up_areas()
    expect write_bytes("boat", "TOKEN {token_of("ann")}\nREOPEN drayton\n", 1s).is_closed()
    expect receive("other").starts_with("SNAPSHOT 3 2\nAREA drayton CLOSED")
  })
}

test "whatever fails, a closure that was confirmed or sent to a boat is kept" {
  with_server(() => {
    set_up_areas()
    expect receive("before").starts_with("SNAPSHOT 3")
    (reply, heard) = simulate(() => (enter("CLOSE samish"), receive("before")))

    after = news_for("after")
    if after[0] == "SNAPSHOT 4 2" {
      expect after[2] == "AREA samish CLOSED" and reply != "ERR not_saved"
    } else {
      expect after[0] == "SNAPSHOT 3 2" and after[2] == "AREA samish OPEN"
      expect reply != "OK 4" and not heard.contains("UPDATE")
    }
  })
}

test "a shutdown doesn't wait for boats" {
  with_server(() => {
    expect receive("boat").starts_with("SNAPSHOT")
    since = checkpoint()
    send_sigterm()
    expect since.exit_codes() == [0]
    expect checkpoint().at - since.at < 1000
  })
}
