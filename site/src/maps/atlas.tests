// People's best times are saved by each map's name, so the maps mustn't change by accident.
test "the season's surveys get longer" {
  pars = Survey.all.map(survey => MapId.survey(survey).build().par())
  expect pars == [12, 18, 22, 24, 28, 32, 36, 38, 42]
}

test "each survey has its gates and markers, and can't be done without flipping a gate" {
  survey = Survey.all[each(0..9)]
  valley = MapId.survey(survey).build().best.valley
  expect valley.markers.size == survey.markers
  expect valley.spots.count(spot => spot.gate() is not none) == survey.gates
  expect builder.needs_gates(valley)
}

test "uncharted maps need their gates too" {
  expect builder.needs_gates(MapId.uncharted(u32(each(0..20))).build().best.valley)
}

test "a map's link leads back to it" (id: MapId) { expect MapId.from_slug(id.slug()) == id }

test "a link that names no map is refused" {
  expect MapId.from_slug(each("", "nowhere", "-1", "4294967296", "2027-02-30")) is none
}

test "the season runs from its first survey to its last" {
  expect MapId.survey(:first_ford).next() == MapId.survey(:plover_flats)
  expect MapId.survey(:last_light).next() is none and MapId.uncharted(1).next() is none
}
