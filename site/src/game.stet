// The game in progress, and everything that the player can do to it.
import ./address
import ./dialogs/modal
import ./logbook
import ./maps/atlas { MapId }
import ./maps/version { Version }
import ./notebook
import ./outing { Outing }
import ./rules/hint { Hint }
import ./rules/scene { Scene }
import ./slider
import ./sound { Cue }

var outing = as_left(address.wanted_map())

// What the notebook had for this map when the page last read or wrote it. The outing can be ahead
// of that, if a save has failed.
var last_entry = notebook.entry_for(@outing.map)

pub live map = @outing.map
pub live puzzle = @outing.puzzle
pub live trip = @outing.trip
pub live pencil = @outing.pencil
pub live can_undo = @outing.can_undo()
pub live can_start_over = @trip.minutes() > 0 or @pencil is not none
pub live valley = @puzzle.best.valley
pub live scene = Scene(@trip, slider.minute)
pub live score = @outing.score()
pub live offer = @outing.offer(slider.minute)

pub live hinted_spot = if slider.notice is some(:hint(advice) | :last_chance(advice)) {
  some(advice.spot)
} else {
  none
}

task start_at_route_end { slider.pause_at(@trip.minutes()) }

task follow_address {
  restart on address.slug

  wanted = address.wanted_map()
  if wanted != @map { open(wanted) }
  address.correct_to(@map)
}

fn open(wanted: Version) {
  @outing = as_left(wanted)
  @last_entry = notebook.entry_for(@map)
  show_new_route()
}

// If there's no such turned version, it's the ordinary map, with that one's own route and line.
fn as_left(wanted: Version) -> Outing {
  resume(wanted) else resume(Version.ordinary(wanted.id)) else panic("an ordinary map always opens")
}

fn resume(wanted: Version) -> Outing? {
  entry = notebook.entry_for(wanted)
  Outing.resume(wanted, entry.route, entry.pencil)
}

// A page that's frozen, or kept for Back, hears of no save until it's shown again.
task follow_other_pages {
  loop {
    await Window.wait_for(["storage", "pageshow", "visibilitychange"])
    catch_up()
  }
}

// Takes up a route or a line that another tab or visit has saved. Every change starts with this,
// since the page may not have heard of the save yet.
fn catch_up() {
  entry = notebook.entry_for(@map)
  if entry == @last_entry { return }
  @last_entry = entry
  @outing.take_up(entry.route, entry.pencil)
  show_new_route()
}

// Only the player's own changes are saved. A page that wrote back what it had read could undo
// another's save, of which it had seen just the route and not yet the line.
fn keep_change() {
  notebook.keep(@map, @trip.route, @pencil?.route else [])
  @last_entry = notebook.entry_for(@map)
  show_new_route()
}

// Any score was the old route's, so this is what closes it for "Try again" and "Next map".
fn show_new_route() { slider.leave_score_and_pause_at(@trip.minutes()) }

pub fn any_uncharted() -> MapId { :uncharted(u32(Random.below(1_000_000))) }

// Hops to a spot that's one or two hops away. If either hop is refused, she takes neither.
pub fn go_to(goal: Size) {
  catch_up()

  // A pick that takes her nowhere leaves the score to come.
  slider.pause_at(@scene.trip.minutes())
  if goal == @scene.trip.here() { return }
  before = copy @trip.route
  landing = @outing.go_to(goal, slider.minute) catch refused {
    slider.show_notice(:refused(refused.trip, refused.spot, refused.reason))
    sound.play(:refusal)
    return
  }

  if @trip.route == before { slider.leave_score_and_pause_at(landing) } else { land() }
}

pub fn rejoin() {
  catch_up()
  if @outing.rejoin(slider.minute) { land() }
}

fn land() {
  keep_change()
  sound.play(Cue.after(@trip))
  if @trip.is_home() {
    logbook.enter(@outing)
    modal.open_score_soon()
  }
}

pub fn start_over() {
  catch_up()
  if not @can_start_over { return }
  @outing.start_over()
  keep_change()
}

pub fn take_back() {
  catch_up()
  if @outing.take_back() { keep_change() }
}

pub fn ask_for_hint() {
  advice = Hint.for_trip(@scene.trip) else return
  is_too_late = advice.minute < @scene.trip.minutes()
  slider.leave_score_and_pause_at(advice.minute)
  slider.show_notice(if is_too_late { :last_chance(advice) } else { :hint(advice) })
}
