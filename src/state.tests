import server/scenarios { kill, start }
import ./scenes { enter, news_for, receive, sign_in, with_server_on }

with scenarios

// The server from before there were causes wrote these, for ADD bay, ADD cove, REOPEN cove and
// CLOSE bay toxic algae. The journal's padding is cut off.
const old_checkpoint: [u8] = embed "old_data/state.0"
const old_journal: [u8] = embed "old_data/state.1"

fn with_old_data(scene: fn()) {
  with_server_on([("data/state.0", old_checkpoint), ("data/state.1", old_journal)], scene)
}

test "data from before there were causes gives the same snapshot, and carries on" {
  with_old_data(() => {
    expect receive("boat")
      == "SNAPSHOT 4 2\nAREA bay CLOSED toxic algae\nAREA cove OPEN\nHEARTBEAT 4 0\n"

    sign_in("ann")
    expect enter("LIST") == "OK 1\nCLOSURE bay general - - toxic algae"
    expect enter("CLOSE cove rain") == "OK 5"
    kill()
    start([])
    expect receive("later")
      .starts_with("SNAPSHOT 5 2\nAREA bay CLOSED toxic algae\nAREA cove CLOSED rain\n")
  })
}

test "a closure in old data is for the general cause, and stands beside a new one" {
  with_old_data(() => {
    sign_in("ann")
    expect news_for("boat")[0] == "SNAPSHOT 4 2"
    expect enter("IMPOSE rain bay") == "OK 5"
    expect news_for("boat") == ["UPDATE 5 bay CLOSED general (toxic algae); rain"]
    expect enter("CLOSE bay survey") == "OK 6"
    expect enter("LIST").lines()[1] == "CLOSURE bay general - - survey"
  })
}
