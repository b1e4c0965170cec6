// What a boat knows from one connection, and whether it may be trusted. Times are by the boat's
// clock, from just before it began to connect.
must not panic

import /share/areas { Name, Number, Reason, Status }
import /share/history { Feed, status_after }
import /share/wire { Message, Millis, Snapshot }

// A heartbeat is recent for this long after it was sent. That's four times their interval.
pub const fresh_for_ms = 20_000

pub type Trouble = gap | silence | disconnected

// What the crew is told about an area.
pub type Sign = open | closed(Reason) | unknown

// Nothing clears `trouble`. The only way back is a new View, which takes a snapshot.
pub type View {
  pub readonly areas: Map<Name, Status>,
  pub readonly number: Number,
  pub readonly has_heartbeat: Bool = false,
  pub readonly silent_at: Int,  // It's a silence, unless a recent heartbeat comes before this.
  pub readonly trouble: Trouble? = none,
  server_lead: Millis = 0,  // The furthest that the server's clock has been seen ahead of ours.
}
  claim every method {
    if old @trouble is not none { identical(self, old self) }
  }
  claim every method except [receive] { identical(self, View { ..old self, trouble: @trouble }) }

// It has every area as the server had it at the view's number. It's only live for 20 seconds from
// the time in one of the feed's heartbeats, and has every notice that that one counted.
pub spec fn View.is_true_to(self, feed: Feed) -> Bool {
  (every area: Name {
    @areas.get(area) == status_after(feed.history, @number, area)
  })
    and if @has_heartbeat {
      any message in feed.messages {
        message is :heartbeat(latest, sent) and latest <= @number and @silent_at <= sent + 20_000
      }
    }
}

pub fn View.new(take snapshot: Snapshot, now: Millis) -> View {
  claim every feed: Feed {
    if feed.is_true() and feed.snapshot == snapshot { result.is_true_to(feed) }
  }

  View { areas: snapshot.areas, number: snapshot.number, silent_at: now + fresh_for_ms }
}

pub fn View.before_connecting() -> View {
  View { areas: Map(), number: 0, silent_at: 0, trouble: :disconnected }
}

pub fn View.is_live(self, now: Millis) -> Bool {
  @trouble is none and @has_heartbeat and now < @silent_at
}

pub fn View.sign(self, area: Name, now: Millis) -> Sign {
  claim (result is :open)
    == (@areas.get(area) is some(:open)
      and @trouble is none
      and @has_heartbeat
      and now < @silent_at)
  claim if @areas.get(area) is some(:closed(reason)) { result == :closed(reason) }

  match @areas.get(area) {
    some(:closed(reason)) => :closed(reason)
    some(:open) if @is_live(now) => :open
    else => :unknown
  }
}

pub fn View.notice_silence(edit self, now: Millis) {
  if @trouble is none and now >= @silent_at { @trouble = :silence }
}

pub fn View.disconnect(edit self) {
  claim @trouble is not none and identical(@areas, old @areas)

  if @trouble is none { @trouble = :disconnected }
}

pub fn View.receive(edit self, message: Message, now: Millis) {
  spec is_in_order = match message {
    :update(number, _) => number == old @number + 1
    :heartbeat(latest, _) => latest == old @number
  }

  // There's trouble exactly when there has been a gap or a silence, and it changes no area.
  claim (@trouble is none) == (old @trouble is none and now < old @silent_at and is_in_order)
  claim if @trouble is not none { identical(@areas, old @areas) }

  // A heartbeat that's in order and recent does its job.
  claim if @trouble is none and message is :heartbeat(_, sent) {
    if now < sent - old @server_lead + 20_000 { @is_live(now) }
  }

  claim every feed: Feed {
    if feed.is_true() and feed.messages.has(message) and (old self).is_true_to(feed) {
      @is_true_to(feed)
    }
  }

  @notice_silence(now)
  if @trouble is not none { return }

  match message {
    :update(number, notice) if number - 1 == @number => {
      @areas[notice.area] = notice.status
      @number = number
    }
    :heartbeat(latest, sent) if latest == @number => {
      // The server began counting after we did, so by our clock this was sent no earlier than it
      // says. If the server's clock runs fast, its lead is taken off, or it would hide a delay.
      @server_lead = max(@server_lead, sent - now)
      stale_at = sent - @server_lead + fresh_for_ms
      if now < stale_at {
        @has_heartbeat = true
        @silent_at = stale_at
      }
    }
    else => @trouble = :gap
  }
}
