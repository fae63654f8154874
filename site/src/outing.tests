import ./rules/solver { quickest_finish }

type Few = Int where 0 <= it < 6

// `back` is how many minutes the slider is moved first, and `way` picks one of her neighbors.
type Move =
  | hop(way: Few)
  | hop_from_earlier(back: Few, way: Few)
  | finish
  | rejoin
  | undo
  | start_over

// What the map should show. The model is a list of these, with the latest last.
data Drawing { route: List<Size>, line: List<Size>? = none }

const plover_flats = Outing.start(Version.ordinary(:survey(:plover_flats))) else panic("it opens")

test "the route, the line and the offer match a model, and Undo brings each back" (
  moves: List<Move>,
) {
  var played = plover_flats
  var model: List<Drawing> = [Drawing { route: played.trip.route }]
  for move in moves {
    match move {
      :hop(way) => try_hop(edit played, edit model, 0, way)
      :hop_from_earlier(back, way) => try_hop(edit played, edit model, back, way)
      :finish => {
        for to in quickest_finish(played.trip) else [] {
          pick(edit played, edit model, played.trip.minutes(), to)
        }
      }
      :rejoin => {
        rejoined = model[model.size - 1].after_rejoin()
        expect played.rejoin(played.trip.minutes()) == (rejoined is not none)
        if rejoined is some(drawing) { model.push(drawing) }
      }
      :undo => {
        expect played.take_back() == (model.size > 1)
        if model.size > 1 { _ = model.pop() }
      }
      :start_over => {
        played.start_over()
        model.push(model[0])
      }
    }

    expect Drawing { route: played.trip.route, line: played.pencil?.route } == model[model.size - 1]
    expect played.can_undo() == (model.size > 1)
    expect played.offer(played.trip.minutes())?.trip.route
      == model[model.size - 1].after_rejoin()?.route
  }
}

fn try_hop(edit played: Outing, edit model: List<Drawing>, back: Few, way: Few) {
  from = played.trip.until(max(0, played.trip.minutes() - back))
  pick(edit played, edit model, from.minutes(), from.neighbors()[way % from.neighbors().size])
}

fn pick(edit played: Outing, edit model: List<Drawing>, minute: Minute, to: Size) {
  refusal = played.trip.until(minute).refusal(to)
  before = model[model.size - 1]
  is_repeat = before.route.get(minute + 1) == to
  if refusal is none and not is_repeat { model.push(before.after_hop(minute, to)) }
  _ = played.go_to(to, minute) catch refused { expect refusal == refused.reason }
}

fn is_finished(route: [Size]) -> Bool { plover_flats.trip.valley.is_round_trip(route) }

fn Drawing.after_hop(self, minute: Minute, to: Size) -> Drawing {
  route = @route[..minute + 1] + [to]
  if is_finished(route) { return Drawing { route } }
  stays = @line is some(line) and (is_finished(line) or line.size > @route.size)
  Drawing { route, line: if minute + 1 < @route.size and not stays { @route } else { @line } }
}

// It's none if there's no offer.
fn Drawing.after_rejoin(self) -> Drawing? {
  (line, valley) = (try @line, plover_flats.trip.valley)
  var ways = List<List<Size>>()
  for visit in reverse 0..line.size {
    if line[visit] != @route.last() { continue }
    var route = @route
    for spot in line[visit + 1..] {
      if is_finished(route) or not valley.is_dry(spot, route.size, valley.flips(route)) { break }
      route.push(spot)
    }

    ways.push(route)
  }

  // The sorts are stable, and the latest visit comes first.
  soonest = ways.filter(route => is_finished(route)).sorted_by(route => route.size)
  fullest = ways.sorted_by(route => valley.markers.count(marker => not route.has(marker)))
  ranked = soonest + fullest
  chosen = try ranked.first()
  if chosen == @route { return none }
  Drawing { route: chosen, line: if is_finished(chosen) { none } else { @line } }
}

// First Ford's diagram is in first_ford.tests.
test "a pick of two hops leaves one pencil line, which stays until both are undone" {
  traced: List<Size> = [15, 16, 7, 11, 5]
  var played = Outing.start(Version.ordinary(:survey(:first_ford))) else panic("it opens")
  played.take_up(Sketch { route: traced })

  // The last two begin by repeating a hop.
  (from, goal, between) = each<(Minute, Size, Size)>((2, 9, 10), (1, 10, 7), (3, 13, 5))
  expect played.go_to(goal, from) == from + 2
  expect played.trip.route == traced[..from + 1] + [between, goal]
    and played.pencil?.route == traced
  expect played.take_back() and played.trip.here() == between and played.pencil?.route == traced
  expect played.take_back() and played.trip.route == traced and played.pencil is none
}
