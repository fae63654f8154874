// The outing that's open, kept in step with the address and with what the notebook has saved.
import ./address
import ./maps/atlas { MapId }
import ./maps/version { Version }
import ./notebook
import ./outing { Outing }
import ./rules/scene { Scene }
import ./slider

// Other files can only change it through `change`, so none of them can lose a saved route.
pub var outing = as_left(address.wanted_map())

// What the notebook had for this map when the page last read or wrote it. The outing can be ahead
// of that, if a save has failed.
var last_saved = notebook.read(@outing.map)

pub live map = @outing.map
pub live puzzle = @outing.puzzle
pub live trip = @outing.trip
pub live pencil = @outing.pencil
pub live can_undo = @outing.can_undo()
pub live can_start_over = @trip.minutes() > 0 or @pencil is not none
pub live valley = @puzzle.best.valley
pub live scene = Scene(@trip, slider.minute)
pub live score = @outing.score()
pub live offer = @outing.offer(slider.minute)

pub live hinted_spot = if slider.notice is some(:hint(advice) | :last_chance(advice)) {
  some(advice.spot)
} else {
  none
}

task start_at_route_end { slider.pause_at(@trip.minutes()) }

task follow_address {
  restart on address.slug

  wanted = address.wanted_map()
  if wanted != @map { open(wanted) }
  address.correct_to(@map)
}

fn open(wanted: Version) {
  @outing = as_left(wanted)
  @last_saved = notebook.read(@map)
  show_new_route()
}

// If there's no such turned version, it's the ordinary map, with that one's own route and line.
fn as_left(wanted: Version) -> Outing {
  var opened = Outing.start(wanted)
    else Outing.start(Version.ordinary(wanted.id))
    else panic("an ordinary map always opens")
  opened.take_up(notebook.read(opened.map))
  opened
}

// A page that's frozen, or kept for Back, hears of no save until it's shown again.
task follow_other_pages {
  loop {
    await Window.wait_for(["storage", "pageshow", "visibilitychange"])
    catch_up()
  }
}

// Takes up a route or a line that another tab or visit has saved.
fn catch_up() {
  saved = notebook.read(@map)
  if saved == @last_saved { return }
  @last_saved = saved
  @outing.take_up(saved)
  show_new_route()
}

// Makes one of the player's moves. `make_move` gets an up-to-date copy of the outing, and returns
// true to have that kept and saved, or false to have it dropped. This returns the same.
pub fn change(make_move: fn(edit Outing) -> Bool) -> Bool {
  // The page may not have heard of another's save yet.
  catch_up()
  var moved = @outing
  if not make_move(edit moved) { return false }
  @outing = moved

  // Nothing else saves a route. A page that wrote back what it had read could undo another's save,
  // of which it had seen just the route and not yet the line.
  notebook.keep(@map, @outing.sketch())
  @last_saved = notebook.read(@map)
  show_new_route()
  true
}

// Any score was the old route's, so this is what closes it for "Try again" and "Next map".
fn show_new_route() { slider.leave_score_and_pause_at(@trip.minutes()) }

pub fn any_uncharted() -> MapId { :uncharted(u32(Random.below(1_000_000))) }
