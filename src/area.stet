// The closures that stand on one area, and what boats are told of them.
import server/store
import /share/areas { Cause, Reason, Status }

// The cause that ADD, CLOSE and REOPEN are for.
pub const general: Cause = "general"

const max_other_causes = 8

// Who imposed a closure, and when.
pub data Origin { official: Text, at: Moment }

// A closure from before there were causes has no origin.
pub data Closure { reason: Reason, origin: Origin? }

// The status is saved too, so that a snapshot repeats the area's last notice and works nothing out.
pub type Area {
  pub readonly closures: Map<Cause, Closure> = Map(),
  pub readonly status: Status = :open,
}
  claim (@status is :open) == @closures.is_empty()

pub Area is store.Row {
  version = 2

  // The first version had only a status.
  fn upgrade(take old: Status) -> Area {
    var closures = Map<Cause, Closure>()
    if old is :closed(reason) { closures[general] = Closure { reason, origin: none } }
    Area { closures, status: old }
  }
}

pub fn Area.new() -> Area { Area {} }

pub fn Area.has_other_causes(self) -> Bool {
  claim result == any cause, _ in @closures { cause != "general" }

  @closures.any((cause, _) => cause != general)
}

pub fn Area.has_room_for(self, cause: Cause) -> Bool {
  claim result
    == (cause == "general"
      or @closures.has(cause)
      or @closures.count((it, _) => it != "general") < 8)

  cause == general
    or @closures.has(cause)
    or @closures.count((it, _) => it != general) < max_other_causes
}

pub fn Area.impose(edit self, cause: Cause, reason: Reason, origin: Origin) {
  proved require @has_room_for(cause)

  // If the cause already stands, only its reason is replaced.
  claim @closures.get(cause) == match (old @closures).get(cause) {
    some(standing) => Closure { ..standing, reason }
    none => Closure { reason, origin }
  }

  claim @keeps_others(old self, cause)
  claim if cause == "general" and @closures.size == 1 { @status == :closed(reason) }

  edit closure = @closures.get_or_insert(cause, Closure { reason, origin })
  closure.reason = reason
  @status = status_of(@closures)
}

pub fn Area.lift(edit self, cause: Cause) {
  claim not @closures.has(cause) and @keeps_others(old self, cause)

  @closures.swap_remove(cause)
  @status = status_of(@closures)
}

pub spec fn Area.keeps_others(self, before: Area, cause: Cause) -> Bool {
  every other: Cause {
    other == cause or @closures.get(other) == before.closures.get(other)
  }
}

fn status_of(closures: Map<Cause, Closure>) -> Status {
  claim (result is :open) == closures.is_empty()
  claim if closures.size == 1 and closures.get(general) is some(only) {
    result == :closed(only.reason)
  }

  if closures.is_empty() { return :open }
  if closures.size == 1 and closures.get(general) is some(only) { return :closed(only.reason) }

  causes = closures.keys().sorted()
  in_full = causes.map(cause => with_reason(cause, closures[cause].reason)).join("; ")

  // Bare, the most causes come to 183 bytes.
  :closed(Reason.of(in_full) else Reason(causes.join("; ")))
}

fn with_reason(cause: Cause, reason: Reason) -> Text {
  if reason.is_empty() { cause } else { "{cause} ({reason})" }
}
