// The maps that can be played, and how each is named in a link.
import time
import ../rules/puzzle { Puzzle }
import ./braid { Reach }
import ./builder { Recipe }

// The season's surveys, in order. Each seed was picked from hundreds for how much its gates matter,
// so a change to how maps are built calls for picking them again.
pub table Survey | title: Str | length: Size | width: Size | gates: Size | markers: Size
    | seed: Int {
  first_ford   | "First Ford"   | 4 | 3 | 1 | 2 | 351
  plover_flats | "Plover Flats" | 4 | 3 | 2 | 3 | 28
  lupine_bar   | "Lupine Bar"   | 5 | 3 | 2 | 3 | 279
  milkwater    | "Milkwater"    | 5 | 4 | 3 | 3 | 262
  driftwood    | "Driftwood"    | 6 | 4 | 3 | 4 | 3
  the_plait    | "The Plait"    | 7 | 3 | 4 | 4 | 269
  cold_feet    | "Cold Feet"    | 6 | 5 | 4 | 4 | 65
  five_gates   | "Five Gates"   | 7 | 5 | 5 | 5 | 181
  last_light   | "Last Light"   | 7 | 5 | 6 | 6 | 242
}

fn Survey.recipe(self) -> Recipe {
  Recipe { reach: Reach { length: @length, width: @width }, gates: @gates, markers: @markers }
}

// Nobody looks over a daily or an uncharted map, so this asks the builder for a hard one.
const open_country = Recipe {
  reach: Reach { length: 6, width: 4 },
  gates: 4,
  markers: 4,
  rescues: 4,
  least_par: 24,
}

pub type MapId = survey(Survey) | daily(time.Date) | uncharted(u32)

pub fn MapId.build(self) -> Puzzle {
  match self {
    :survey(survey) => builder.build(survey.recipe(), survey.seed)
    :daily(date) => builder.build(open_country, -date.day_number())
    :uncharted(seed) => builder.build(open_country, seed)
  }
}

pub fn MapId.title(self) -> Text {
  match self {
    :survey(survey) => "{Int(survey) + 1}. {survey.title}"
    :daily(date) => "The stream on {date}"
    :uncharted(seed) => "Uncharted stream {seed}"
  }
}

pub fn MapId.slug(self) -> Text {
  match self {
    :survey(survey) => survey.name.replace("_", "-")
    :daily(date) => "{date}"
    :uncharted(seed) => "{seed}"
  }
}

pub fn MapId.from_slug(slug: Str) -> MapId? {
  if Survey.from_name(slug.replace("-", "_")) is some(survey) { return :survey(survey) }
  if time.Date.parse(slug) is some(date) { return :daily(date) }
  :uncharted(try u32.of(try slug.to_int()))
}

// The survey that follows this one in the season.
pub fn MapId.next(self) -> MapId? {
  :survey(survey) = self else return none
  :survey(try Survey.all.get(Int(survey) + 1))
}

// So no two maps share an address, or a best time.
pub proof fn a_link_leads_back(id: MapId) { claim MapId.from_slug(id.slug()) == id }
