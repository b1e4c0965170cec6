// Why the state refuses a command that's well formed.
part of state

// These are in the order in which they're looked for. Of several areas, the first is named.
pub type Refusal =
  | nothing_to_close  // ALL came to no areas, for an IMPOSE.
  | nothing_to_lift   // The same, for a LIFT.
  | at_fault(Name, Fault)
  | reason_is_area(first_word: Text)
  | unsaved_closure(Name)

// Why one area doesn't allow a command.
pub type Fault =
  | area_exists
  | no_such_area
  | too_many_areas
  | too_many_causes
  | no_such_closure
  | other_causes

// `names` are the areas that the command acts on, and `unsaved` is as for `enter`.
fn State.refusal(self, command: Command, names: [Name], unsaved: Set<Name>) -> Refusal? {
  claim (result is none) == @accepts(command, names, unsaved)

  if names.is_empty() {
    return if command.is_lift() { :nothing_to_lift } else { :nothing_to_close }
  }

  for name in names {
    if @fault_in(name, command) is some(fault) { return :at_fault(name, fault) }
  }

  if command.closes_existing_areas() and @reason_names_only_areas(command) {
    return :reason_is_area(command.reason_words()[0])
  }

  for name in names {
    if unsaved.has(name) and @would_leave_open(command, name) { return :unsaved_closure(name) }
  }

  none
}

fn State.fault_in(self, name: Name, command: Command) -> Fault? {
  claim (result is none) == @allows(command, name)

  area = @areas.get(name) else {
    // Closing doesn't add an area, or a misspelled closure would seem to have worked.
    if command is not :add(_, _) { return :no_such_area }
    return if @areas.size() >= max_areas { :too_many_areas } else { none }
  }

  if command is :add(_, _) { return :area_exists }

  // Unlike a LIFT, a REOPEN asks for the area to be open, so it doesn't matter if it already is.
  if command is :reopen(_) {
    return if area.has_other_causes() { :other_causes } else { none }
  }

  match command.effect() {
    :close(_) => if area.has_room_for(command.cause()) { none } else { :too_many_causes }
    :lift => if area.closures.has(command.cause()) { none } else { :no_such_closure }
  }
}

// If so, the official typed a space for a comma, and would take those areas for closed.
fn State.reason_names_only_areas(self, command: Command) -> Bool {
  words = command.reason_words()
  not words.is_empty()
    and words.all(word => word == "ALL" or (Name.of(word) is some(name) and @areas.has(name)))
}

fn State.would_leave_open(self, command: Command, name: Name) -> Bool {
  claim if command.names(name) {
    result
      == (command.lifts(name, command.cause())
        and @areas.has(name)
        and every cause: Cause { @closure(name, cause) is none or command.lifts(name, cause) })
  }

  area = @areas.get(name) else return false
  command.is_lift() and area.closures.all((cause, _) => cause == command.cause())
}

// ## What claims go by

// The command has some areas, its reason doesn't only name areas, and none of its own is at fault.
spec fn State.accepts(self, command: Command, names: [Name], unsaved: Set<Name>) -> Bool {
  names.size > 0 and @has_fair_reason(command) and every name in names {
    @allows(command, name) and not (unsaved.has(name) and @would_leave_open(command, name))
  }
}

spec fn State.has_fair_reason(self, command: Command) -> Bool {
  command is not :close(_, _) | :impose(_, _, _) | :impose_all(_, _)
    or not @reason_names_only_areas(command)
}

spec fn State.allows(self, command: Command, name: Name) -> Bool {
  area = @areas.row(name) else return command is :add(_, _) and @areas.size() < 2_000
  match command {
    :add(_, _) => false
    :close(_, _) => true
    :reopen(_) => every cause, _ in area.closures { cause == "general" }
    :impose(_, _, _) | :impose_all(_, _) => area.has_room_for(command.cause())
    :lift(_, _) | :lift_all(_) => area.closures.has(command.cause())
  }
}
