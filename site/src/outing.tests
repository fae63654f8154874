type Few = Int where 0 <= it < 6

// `back` is how many minutes the slider is moved first, and `way` picks one of her neighbors.
type Move = hop(way: Few) | hop_from_earlier(back: Few, way: Few) | undo | start_over

const plover_flats = Outing(:survey(:plover_flats))

test "Undo brings back each earlier route in turn" (moves: List<Move>) {
  var played = plover_flats
  var routes: List<List<Size>> = [played.trip.route]
  for move in moves {
    match move {
      :hop(way) => try_hop(edit played, edit routes, 0, way)
      :hop_from_earlier(back, way) => try_hop(edit played, edit routes, back, way)
      :undo => {
        expect played.take_back() == (routes.size > 1)
        if routes.size > 1 { _ = routes.pop() }
      }
      :start_over => {
        played.start_over()
        routes.push(routes[0])
      }
    }

    expect played.trip.route == routes[routes.size - 1] and played.can_undo() == (routes.size > 1)
  }
}

fn try_hop(edit played: Outing, edit routes: List<List<Size>>, back: Few, way: Few) {
  from = played.trip.until(max(0, played.trip.minutes() - back))
  to = from.neighbors()[way % from.neighbors().size]
  is_repeat = played.trip.route.get(from.route.size) == to
  if from.refusal(to) is none and not is_repeat { routes.push(from.route + [to]) }
  _ = played.go_to(to, from.minutes()) catch refused { expect from.refusal(to) == refused.reason }
}
