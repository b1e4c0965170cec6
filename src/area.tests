const by_ann: Origin = Origin { official: "ann", at: Moment.epoch() }

fn closed_for(closures: [(Cause, Reason)]) -> Area {
  var area = Area.new()
  for (cause, reason) in closures { area.impose(cause, reason, by_ann) }
  area
}

test "an area is open only once every cause has been lifted" {
  var area = closed_for([("algae", ""), ("rain", "")])
  area.lift("rain")
  area.lift("general")
  expect area.status == :closed("algae")
  area.lift("algae")
  expect area.status == :open
}

test "a cause that stands keeps its origin, and gets the new reason" {
  var area = closed_for([("rain", "2 inches")])
  by_bo = Origin { official: "bo", at: Moment.from_seconds(60) }
  area.impose("rain", "", by_bo)
  expect area.closures["rain"] == Closure { reason: "", origin: by_ann }

  area.lift("rain")
  area.impose("rain", "3 inches", by_bo)
  expect area.closures["rain"] == Closure { reason: "3 inches", origin: by_bo }
}

test "boats are told the causes in byte order, unless there's only the general one" {
  expect closed_for([("general", "survey")]).status == :closed("survey")
  expect closed_for([("general", "")]).status == :closed("")
  expect closed_for([("rain", ""), ("general", "survey"), ("algae", "domoic acid")]).status
    == :closed("algae (domoic acid); general (survey); rain")
  expect closed_for([("a-b", ""), ("a", "")]).status == :closed("a; a-b")
}

test "every cause is bare if the reasons would pass 200 bytes" {
  fits = Reason("é".repeat(94))
  expect closed_for([("oil", fits), ("a", "b")]).status == :closed("a; oil")
  expect closed_for([("oil", fits), ("rain", "")]).status == :closed("oil ({fits}); rain")
  expect closed_for([("oil", fits), ("rains", "")]).status == :closed("oil; rains")
}

test "there's room for eight causes besides the general one, and the longest all fit" {
  causes = List.filled_by(8, i => Cause("{i}".repeat(20)))
  var area = if each(true, false) { closed_for([("general", "")]) } else { Area.new() }
  for cause in causes {
    expect area.has_room_for(cause)
    area.impose(cause, Reason("x".repeat(200)), by_ann)
  }

  expect not area.has_room_for("ninth")
  expect area.has_room_for(causes[0]) and area.has_room_for("general")
  area.impose("general", "", by_ann)
  expect area.status == :closed("{causes.join("; ")}; general")
}
