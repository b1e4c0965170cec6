import server/scenarios { kill, set_disk_fault, start, wait, write_bytes }
import ./scenes { next_second, enter, send, set_up_areas, sign_in, with_server }

with scenarios

test "LIST says who closed each area and when, in byte order, even after a restart" {
  with_server(() => {
    sign_in("ann")
    sign_in("bo")
    expect enter("LIST") == "OK 0"

    first = next_second()
    expect enter("ADD bay.2") == "OK 1"
    wait(1m)
    second = next_second()
    expect enter("ADD bay-10", "bo") == "OK 2"
    wait(1m)
    expect enter("CLOSE bay-10 toxic algae") == "OK 3"
    expect enter("ADD cove") == "OK 4" and enter("REOPEN cove") == "OK 5"

    kill()
    start([])
    sign_in("ann")
    expect enter("LIST").lines() == [
      "OK 2",
      "CLOSURE bay-10 general bo {second} toxic algae",
      "CLOSURE bay.2 general ann {first}",
    ]
    expect enter("LIST bay.2") == "OK 1\nCLOSURE bay.2 general ann {first}"
    expect enter("LIST cove") == "OK 0"
  })
}

test "a LIST that's refused keeps the connection, unless it has extra parts" {
  with_server(() => {
    set_up_areas()
    expect enter("LIST samsih") == "ERR no_such_area samsih"
    expect enter("LIST Samish") == "ERR bad_name" and enter("LIST samish,drayton") == "ERR bad_name"
    reply = write_bytes("ann", "LIST samish drayton\nLIST\n", 1s)
    expect reply.bytes() == "ERR bad_command\n" and reply.is_closed()
  })
}

test "LIST is answered while another official's save hangs" {
  with_server(() => {
    set_up_areas()
    sign_in("bo")
    set_disk_fault(:slow(1m))
    expect send("ann", "CLOSE samish\n", 5s) == ""
    expect enter("LIST samish", "bo") == "OK 0"
  })
}

test "LIST ends with each closure that failed, until a later command for it is saved" {
  with_server(() => {
    set_up_areas()
    set_disk_fault(:full)
    for command in ["CLOSE samish", "CLOSE drayton", "CLOSE samish", "ADD willapa"] {
      expect enter(command) == "ERR not_saved"
    }

    expect enter("CLOSE samsih") == "ERR no_such_area"
    listed = enter("LIST")
    expect listed.starts_with("OK 3\nCLOSURE drayton general ann ")
    expect listed.ends_with(" sewage spill\nUNSAVED drayton general\nUNSAVED samish general")
    expect enter("LIST samish") == "OK 1\nUNSAVED samish general"

    set_disk_fault(:ok)
    expect enter("REOPEN drayton") == "OK 4"
    expect enter("LIST") == "OK 1\nUNSAVED samish general"
    kill()
    start([])
    sign_in("ann")
    expect enter("LIST") == "OK 0"
  })
}
