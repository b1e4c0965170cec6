// Closures that an official has entered, but the disk hasn't taken.
//
// Boats are only sent what's saved, so with a full or hung disk they would go on showing such an
// area as open. The feed stops its heartbeats instead, until a notice for that area is saved. This
// is kept outside the store because it matters only when the store doesn't work.
import /share/areas { Name }

const longest_normal_save = 2s

pub shared port Unsaved = Closures { add, remove, any_overdue }

pub type Closures { entered_at: Map<Name, MonotonicTime> = Map() }

pub fn new() -> Closures { Closures {} }

pub fn Closures.add(edit self, area: Name, now: MonotonicTime) {
  if not @entered_at.has(area) { @entered_at[area] = now }
}

pub fn Closures.remove(edit self, area: Name) { @entered_at.swap_remove(area) }

pub fn Closures.any_overdue(self, now: MonotonicTime) -> Bool {
  @entered_at.any((_, entered) => now - entered > longest_normal_save)
}
