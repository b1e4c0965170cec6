// The harm that must never happen: a boat shows as open an area that has long been closed.
//
// Nothing here runs. It's a proof about View, for any history of notices at the server, and a
// network that may lose, repeat, reorder and delay whatever follows the snapshot.
import /share/areas { Name, Notice }
import /share/history { is_from, is_snapshot_of, status_after }
import /share/wire { Message, Millis, Snapshot }
import ./view { View }

pub data Arrival { message: Message, at: Millis }

// It's a heartbeat that was sent, and arrived, under 20 seconds before `now`. The server had then
// entered no notice past `number`.
pub spec fn vouches(arrival: Arrival, number: Int, now: Int) -> Bool {
  arrival.message is :heartbeat(latest, sent)
    and latest <= number
    and now < sent + 20_000
    and now < arrival.at + 20_000
}

pub fn view_after(history: [Notice], snapshot: Snapshot, at: Millis, arrivals: [Arrival]) -> View {
  proved require is_snapshot_of(history, snapshot)
  proved require every arrival in arrivals { is_from(history, arrival.message) }

  // A boat always has every area as the server had it at the boat's number.
  claim every area: Name {
    result.areas.get(area) == status_after(history, result.number, area)
  }

  // What it shows as open was open then, and it has all that was entered up to 20 seconds ago.
  claim every area: Name, now: Millis {
    if result.sign(area, now) is :open {
      status_after(history, result.number, area) is some(:open)
        and any arrival in arrivals { vouches(arrival, result.number, now) }
    }
  }

  var view = View(snapshot, at)
  spec var voucher = 0
  for index, arrival in arrivals {
    invariant every area: Name {
      view.areas.get(area) == status_after(history, view.number, area)
    }

    invariant if view.has_heartbeat {
      0 <= voucher < index and vouches(arrivals[voucher], view.number, view.silent_at - 1)
    }

    spec before = view
    view.receive(arrival.message, arrival.at)
    spec voucher = if view.silent_at != before.silent_at or not before.has_heartbeat {
      index
    } else {
      voucher
    }
  }

  view
}
