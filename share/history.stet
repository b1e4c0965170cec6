// What it means for something to be true to the history of notices, in which notice n is at n - 1.
//
// Nothing here runs. The server's proofs end with these terms, and the boat's begin with them.
import ./areas { Name, Notice, Status }
import ./wire { Message, Snapshot }

// An area's status at the server, once the first `count` notices have been entered.
pub spec fn status_after(history: [Notice], count: Int, area: Name) -> Status? {
  if count <= 0 or count > history.size { return none }
  notice = history[count - 1]
  if notice.area == area { notice.status } else { status_after(history, count - 1, area) }
}

pub spec fn is_snapshot_of(history: [Notice], snapshot: Snapshot) -> Bool {
  every area: Name {
    snapshot.areas.get(area) == status_after(history, snapshot.number, area)
  }
}

pub spec fn is_from(history: [Notice], message: Message) -> Bool {
  if message is :update(number, notice) {
    1 <= number <= history.size and history[number - 1] == notice
  } else {
    true
  }
}

// All that one connection carries, beside the history that it's about.
pub spec data Feed { history: List<Notice>, snapshot: Snapshot, messages: List<Message> }

pub spec fn Feed.is_true(self) -> Bool {
  is_snapshot_of(@history, @snapshot) and every message in @messages { is_from(@history, message) }
}

pub spec fn Feed.text(self) -> [u8] {
  wire.snapshot_text(@snapshot) + wire.messages_text(@messages)
}

// Later notices don't change what was true.
pub proof fn the_past_is_fixed(history: [Notice], later: [Notice], count: Int, area: Name) {
  require count <= history.size
  claim status_after(history + later, count, area) == status_after(history, count, area)
}
