import codec
import random
import sha256
import ../rules/valley { Valley }
import ./plan { Plan }

// A digest of all that makes one map differ from another. It's spelled out here, so that renaming a
// field doesn't change it.
fn fingerprint(drawn: Valley) -> Text {
  var text = "{drawn.stream.first_melt} {drawn.flood_minute} {drawn.camp} {numbers(drawn.markers)}"
  for junction in drawn.stream.junctions {
    outlet = match junction.outlet {
      :bend(side, to) => "bend {side.across} {to}"
      :fork(left, right) => "fork {left} {right}"
      :gate(left, right, open) => "gate {left} {right} {open.across}"
      :mouth => "mouth"
    }

    text.add("; {outlet} at {junction.place.along} {junction.place.across}")
  }

  for spot in drawn.spots {
    footing = match spot.footing {
      :gravel => "gravel"
      :stone(channel, height) => "stone {channel.from} {channel.side.across} {height}"
      :gate(junction) => "gate {junction}"
    }

    text.add("; {footing} at {spot.place.along} {spot.place.across} by {numbers(spot.neighbors)}")
  }

  codec.hex(sha256.sha256(text)[..6])
}

fn numbers(spots: [Size]) -> Text { spots.map(spot => "{spot}").join(" ") }

fn linked(slug: Str) -> Puzzle {
  (MapId.from_slug(slug) else panic("that names no map")).build()
}

fn fingerprint_and_par(slug: Str) -> (Text, Int) {
  built = linked(slug)
  (fingerprint(built.best.valley), built.par())
}

// Shared addresses and saved best times go by a map's name, so its map must never change. These
// were recorded from the first version of the game.
test fingerprint_and_par {
  "first-ford"   => ("5f0ee4c01b11", 12)
  "plover-flats" => ("199992330e52", 18)
  "lupine-bar"   => ("3e398b415702", 22)
  "milkwater"    => ("ca4caf15a9c0", 24)
  "driftwood"    => ("d266875751b4", 28)
  "the-plait"    => ("ede55a44499b", 32)
  "cold-feet"    => ("8c92a2835f09", 36)
  "five-gates"   => ("d9d02e00505b", 38)
  "last-light"   => ("736dd9486d94", 42)
  "2027-01-08"   => ("8e5c17aee153", 28)
  "2027-01-09"   => ("d9e2e3ad199b", 32)
  "2027-02-08"   => ("1d6b3924175f", 28)
  "2028-01-08"   => ("2653f6e7a1a7", 30)
  "2028-02-29"   => ("e231ebdc1ffe", 24)
  "0000-01-01"   => ("d334e5ac1534", 32)
  "9999-12-31"   => ("02e07b9adb14", 30)
  "0"            => ("a2b1df5d7f65", 24)
  "1"            => ("12e0a1978a91", 36)
  "65537"        => ("3df4f1ec4437", 32)
  "999999"       => ("fb3ce23661c2", 38)
  "2147483648"   => ("b4285ba998c5", 30)
  "4294967295"   => ("2dc03f9e306c", 32)
}

// A small change to how drafts are chosen may only alter one map in a hundred.
test "the maps of a whole year stay as they were" {
  set_time_limit(300s)
  first = (time.Date.of(2027, 1, 1) else panic("that's a date")).day_number()
  year = List.filled_by(
    365,
    day => fingerprint(linked("{time.Date.from_day_number(first + day)}").best.valley),
  )
  expect codec.hex(sha256.sha256(year.join(" "))[..6]) == "279e476ef73b"
}

test "each day has a map of its own, which isn't the uncharted map with that day's number" {
  set_time_limit(120s)
  first = time.Date.of(2027, 12, 20) else panic("that's a date")
  var seen = Set<Text>()
  for day in first.day_number()..first.day_number() + 20 {
    for id in [MapId.daily(time.Date.from_day_number(day)), :uncharted(u32(day))] {
      seen.add(fingerprint(id.build().best.valley))
    }
  }

  expect seen.size == 40
}

test "the season's surveys get longer" {
  pars = Survey.all.map(survey => MapId.survey(survey).build().par())
  expect pars == [12, 18, 22, 24, 28, 32, 36, 38, 42]
}

test "each survey has its gates and markers, and can't be done without flipping a gate" {
  survey = Survey.all[each(0..9)]
  valley = MapId.survey(survey).build().best.valley
  expect valley.markers.size == survey.markers
  expect valley.spots.count(spot => spot.gate() is not none) == survey.gates
  expect builder.needs_gates(valley)
}

test "any date or number gives a map with four markers to fetch" (date: time.Date, number: u32) {
  set_time_limit(120s)
  for id in [MapId.daily(date), :uncharted(number)] {
    built = id.build()
    markers = built.best.valley.markers
    expect Set.of(markers).size == 4 and not markers.has(built.best.valley.camp)
    expect built.best.valley.spots.count(spot => spot.gate() is not none) == 4
  }
}

// Laying out is the part of a build that could still panic, and it's cheap enough to try widely.
test "every day for ten years has a stream that can be laid out and walked round" {
  set_time_limit(120s)
  first = (time.Date.of(2027, 1, 1) else panic("that's a date")).day_number()
  for day in first..first + 3653 {
    var rng = random.new(-day)
    junctions = braid.lay_junctions(open_country.reach, open_country.gates, edit rng)
    spots = braid.lay_spots(open_country.reach, junctions)
    expect Plan(spots, open_country.markers, edit rng).markers.size == 4
  }
}

test "uncharted maps need their gates too" {
  expect builder.needs_gates(MapId.uncharted(u32(each(0..20))).build().best.valley)
}

test "a map's link leads back to it" (id: MapId) { expect MapId.from_slug(id.slug()) == id }

test "a link that names no map is refused" {
  expect MapId.from_slug(each("", "nowhere", "-1", "4294967296", "2027-02-30")) is none
}

test "the season runs from its first survey to its last" {
  expect MapId.survey(:first_ford).next() == MapId.survey(:plover_flats)
  expect MapId.survey(:last_light).next() is none and MapId.uncharted(1).next() is none
}
