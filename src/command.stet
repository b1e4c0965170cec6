// What an official can enter. Each command closes or lifts one cause, in named areas or in all.
import /share/areas { Cause, Name, Reason }
import ./area { general }

pub type Names = List<Name> where 1 <= it.size <= 100

// The cause general keeps new and disused areas closed, so no command changes it everywhere.
pub type OtherCause = Cause where it != general

pub type Command =
  | add(Name, Reason)
  | close(Name, Reason)
  | reopen(Name)
  | impose(Cause, Names, Reason)
  | lift(Cause, Names)
  | impose_all(OtherCause, Reason)
  | lift_all(OtherCause)

pub fn Command.cause(self) -> Cause {
  claim every area: Name, cause: Cause {
    (@names(area) and cause == result) == (@closes(area, cause) is not none or @lifts(area, cause))
  }

  match self {
    :add(_, _) | :close(_, _) | :reopen(_) => general
    :impose(cause, _, _) | :lift(cause, _) => cause
    :impose_all(cause, _) | :lift_all(cause) => cause
  }
}

// What a command does to its cause, in each of its areas.
pub type Effect = close(read Reason) | lift

// This is the only code that says which commands close and which lift.
pub fn Command.effect(self) -> Effect {
  match self {
    :add(_, reason) | :close(_, reason) | :impose(_, _, reason) | :impose_all(_, reason) => {
      :close(reason)
    }
    :reopen(_) | :lift(_, _) | :lift_all(_) => :lift
  }
}

pub fn Command.is_lift(self) -> Bool { @effect() is :lift }

// ADD closes too, but only an area that's new. No boat can be showing that one as open, and the
// official can't have meant to list other areas with it.
pub fn Command.closes_existing_areas(self) -> Bool { not @is_lift() and self is not :add(_, _) }

// IMPOSE and LIFT take a list of areas, or ALL. The others take just one.
pub fn Command.takes_a_list(self) -> Bool {
  match self {
    :add(_, _) | :close(_, _) | :reopen(_) => false
    :impose(_, _, _) | :lift(_, _) | :impose_all(_, _) | :lift_all(_) => true
  }
}

// Returns the areas as they were named, with any repeats, or none for ALL.
pub fn Command.named_areas(self) -> Names? {
  claim (result is none) == @is_for_all()
  claim if result is some(areas) {
    every area: Name { areas.has(area) == @names(area) }
  }

  match self {
    :add(area, _) | :close(area, _) | :reopen(area) => [area]
    :impose(_, names, _) | :lift(_, names) => names
    :impose_all(_, _) | :lift_all(_) => none
  }
}

// Returns each name once, in the order in which they first come.
pub fn without_repeats(names: [Name]) -> List<Name> {
  claim result.size <= names.size and has_no_repeats(result)
  claim every name: Name { result.has(name) == names.has(name) }

  var distinct = List<Name>()
  for name in names { distinct.push_unique(name) }
  distinct
}

const word_gaps = ascii_set(" ,")

// A lift has no reason, and so no words.
pub fn Command.reason_words(self) -> List<Text> {
  :close(reason) = @effect() else return []
  reason.split_in(word_gaps).filter(word => not word.is_empty()).map(word => "{word}")
}

// Returns the part of the command that's about one of its areas.
pub fn Command.part_for(self, area: Name) -> Command {
  if not @takes_a_list() { return self }

  match @effect() {
    :close(reason) => :impose(@cause(), [area], reason)
    :lift => :lift(@cause(), [area])
  }
}

// ## What claims go by
// These list the commands for themselves, so that a slip above can't change them too.

pub spec fn has_no_repeats(names: [Name]) -> Bool {
  every i in 0..names.size, j in 0..i { names[i] != names[j] }
}

pub spec fn Command.is_for_all(self) -> Bool { self is :impose_all(_, _) | :lift_all(_) }

// ALL stands for any name. `State.acts_on` says which areas that comes to.
pub spec fn Command.names(self, area: Name) -> Bool {
  match self {
    :add(name, _) | :close(name, _) | :reopen(name) => area == name
    :impose(_, names, _) | :lift(_, names) => names.has(area)
    :impose_all(_, _) | :lift_all(_) => true
  }
}

// The reason, if it closes this area for this cause.
pub spec fn Command.closes(self, area: Name, cause: Cause) -> Reason? {
  match self {
    :add(name, reason) | :close(name, reason) if area == name and cause == "general" => reason
    :impose(imposed, names, reason) if names.has(area) and cause == imposed => reason
    :impose_all(imposed, reason) if cause == imposed => reason
    else => none
  }
}

pub spec fn Command.lifts(self, area: Name, cause: Cause) -> Bool {
  match self {
    :reopen(name) => area == name and cause == "general"
    :lift(lifted, names) => names.has(area) and cause == lifted
    :lift_all(lifted) => cause == lifted
    :add(_, _) | :close(_, _) | :impose(_, _, _) | :impose_all(_, _) => false
  }
}
