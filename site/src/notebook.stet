// Keeps each map's route and pencil line in the browser. Every version of a map has keys of its
// own, so that tabs on different ones never write over each other.
import json
import widgets/toasts
import ./maps/version { Version }
import ./outing { Sketch }

var has_failed = false

fn route_key(map: Version) -> Text { "route/{map.slug()}" }
fn pencil_key(map: Version) -> Text { "pencil/{map.slug()}" }

pub fn read(map: Version) -> Sketch {
  Sketch { route: load(route_key(map)) else [], pencil: load(pencil_key(map)) }
}

// It's none if no spots were kept, or they can't be read.
fn load(storage_key: Str) -> List<Size>? {
  spots = try json.try_decode<List<Size>>(try Storage.get(:local, storage_key))
  if spots.is_empty() { none } else { spots }
}

fn save(storage_key: Str, spots: [Size]?) -> Bool {
  Storage.set(:local, storage_key, spots.map(it => json.encode(it)))
}

// Both are written each time, so that one tab's route is never kept with another's line.
pub fn keep(map: Version, sketch: Sketch) {
  // A route with no hops needs no saving, since she starts in camp anyway.
  has_hops = sketch.route.size > 1
  is_saved = save(route_key(map), if has_hops { sketch.route[..] } else { none })
    and save(pencil_key(map), sketch.pencil)

  // The player is told once, and not at every hop. Clearing a map says nothing about saving one.
  if not has_hops and sketch.pencil is none { return }
  if not is_saved and not @has_failed {
    toasts.show("This browser couldn’t save the route.", kind: :warning)
  }

  @has_failed = not is_saved
}
