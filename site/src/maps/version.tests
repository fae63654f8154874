import ./atlas { Survey }

fn linked(slug: Str) -> Version { Version.from_slug(slug) else panic("that names no map") }

fn par_and_melt(slug: Str) -> (Int, Int)? {
  built = try linked(slug).build()
  (built.par(), built.best.valley.flood_minute)
}

test par_and_melt {
  "first-ford"          => (12, 21)
  "first-ford-turned"   => (14, 21)
  "plover-flats-turned" => (18, 27)
  "lupine-bar-turned"   => (26, 31)
  "last-light-turned"   => (32, 51)
  "2027-01-08-turned"   => (22, 39)
  "7-turned"            => (30, 33)
  "five-gates-turned"   => none
  "2027-01-10-turned"   => none
  "4-turned"            => none
}

test "of the surveys, only Five Gates has no turned version" {
  expect Survey.all.filter(survey => Version.ordinary(:survey(survey)).other().build() is none)
    == [Survey.five_gates]
}

test "a turned map's water is the ordinary one's with every gate flipped" {
  version = linked(each("last-light-turned", "2027-01-08-turned", "7-turned"))
  ordinary = version.id.build().best.valley
  turned = (version.build() else panic("it can be finished")).best.valley
  gates = ordinary.spots.filter_map(spot => spot.gate())
  for minute in 0..ordinary.flood_minute {
    expect turned.stream.flow(minute, []) == ordinary.stream.flow(minute, gates)
  }
}

fn title_and_slug(slug: Str) -> (Text, Text) { (linked(slug).title(), linked(slug).slug()) }

test title_and_slug {
  "first-ford"        => ("1. First Ford", "first-ford")
  "first-ford-turned" => ("1. First Ford, turned", "first-ford-turned")
  "2027-01-08-turned" => ("The stream on 2027-01-08, turned", "2027-01-08-turned")
  "7-turned"          => ("Uncharted stream 7, turned", "7-turned")
}

test "a version's link leads back to it" (version: Version) {
  expect Version.from_slug(version.slug()) == version
}

test "a link is refused unless it has a map's name, and is turned just once" {
  slug = each("first-ford-turned-turned", "-turned", "nowhere-turned", "turned", "7turned")
  expect Version.from_slug(slug) is none
}
