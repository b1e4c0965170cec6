// What an official can enter. Each command closes or lifts one cause, in each area that it names.
import /share/areas { Cause, Name, Reason }
import ./area { general }

// The areas as they were named, with any repeats.
pub type Names = List<Name> where 1 <= it.size <= 100

pub type Command =
  | add(Name, Reason)
  | close(Name, Reason)
  | reopen(Name)
  | impose(Cause, Names, Reason)
  | lift(Cause, Names)

pub fn Command.cause(self) -> Cause {
  match self {
    :add(_, _) | :close(_, _) | :reopen(_) => general
    :impose(cause, _, _) | :lift(cause, _) => cause
  }
}

// Returns each area once, in the order in which they're first named.
pub fn Command.areas(self) -> List<Name> {
  match self {
    :add(area, _) | :close(area, _) | :reopen(area) => [area]
    :impose(_, names, _) | :lift(_, names) => without_repeats(names)
  }
}

fn without_repeats(names: [Name]) -> List<Name> {
  var distinct = List<Name>()
  for name in names { distinct.push_unique(name) }
  distinct
}

// Returns the part of the command that's about one of its areas.
pub fn Command.part_for(self, area: Name) -> Command {
  match self {
    :add(_, _) | :close(_, _) | :reopen(_) => self
    :impose(cause, _, reason) => :impose(cause, [area], reason)
    :lift(cause, _) => :lift(cause, [area])
  }
}

// ## What claims go by

pub spec fn Command.closes(self, area: Name, cause: Cause) -> Bool {
  match self {
    :add(name, _) | :close(name, _) => area == name and cause == "general"
    :impose(imposed, names, _) => names.has(area) and cause == imposed
    :reopen(_) | :lift(_, _) => false
  }
}

pub spec fn Command.lifts(self, area: Name, cause: Cause) -> Bool {
  match self {
    :reopen(name) => area == name and cause == "general"
    :lift(lifted, names) => names.has(area) and cause == lifted
    :add(_, _) | :close(_, _) | :impose(_, _, _) => false
  }
}
