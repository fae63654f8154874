// These maps are too large to work out by hand, so the page is compared with the proved rules. The
// page builds its map in JavaScript and the test builds one natively, so those have to agree too.
import test_tabs { BrowserTab, css, open_tab, wait }
import ./helpers { hop, spot, spots_with }
import ./maps/version { Version }
import ./rules/scene { Scene }

with test_tabs

test "the page follows the rules along a large map's quickest trip, and scores it as par" {
  set_time_limit(120s)
  slug = each("last-light", "2027-01-08", "4294967295", "last-light-turned")
  best = (Version.from_slug(slug)?.build() else panic("that names no map")).best
  tab = open_tab("/?map={slug}")
  expect_scene(tab, Scene(best, 0))
  for minute in 1..best.route.size {
    hop(tab, [best.route[minute]])
    if best.valley.spots[best.route[minute]].gate() is not none {
      expect_scene(tab, Scene(best, minute))
    }
  }

  wait(1s)
  expect tab.is_visible("Home in {best.minutes()} minutes")
  expect tab.is_visible("That’s par. No trip across this stream is quicker.")
  tab.reload()
  expect tab.count(css("#map-title .earned")) == 3
}

fn expect_scene(tab: BrowserTab, now: Scene) {
  open = now.trip.neighbors().filter(to => now.trip.refusal(to) is none)
  expect spots_with(tab, ".ring") == open.sorted().map(to => Int(to))

  for at, place in now.trip.valley.spots {
    :stone(channel, height) = place.footing else continue
    units = now.flow()[channel.from].on(channel.side)
    expect tab.name_of(spot(at)).ends_with("The water is at {units}, and covers it at {height}.")
    expect (tab.count(spot(at, ".sunk")) == 1) == (units >= height)
    number = if now.outlook(at) is :dry_for(minutes) { "{minutes}" } else { "" }
    expect tab.texts(spot(at, ".countdown")).join(" ") == number
  }
}
