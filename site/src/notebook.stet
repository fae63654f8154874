// Keeps each map's route and pencil line in the browser. Every version of a map has keys of its
// own, so that tabs on different ones never write over each other.
import json
import widgets/toasts
import ./maps/version { Version }

var has_failed = false

fn route_key(map: Version) -> Text { "route/{map.slug()}" }
fn pencil_key(map: Version) -> Text { "pencil/{map.slug()}" }

pub data Entry { route: List<Size>, pencil: List<Size> }

pub fn entry_for(map: Version) -> Entry {
  Entry { route: load(route_key(map)), pencil: load(pencil_key(map)) }
}

// It's empty if none was kept, or it can't be read.
fn load(storage_key: Str) -> List<Size> {
  text = Storage.get(:local, storage_key) else return []
  json.try_decode<List<Size>>(text) else []
}

fn save(storage_key: Str, spots: List<Size>) -> Bool {
  if spots.size <= 1 { return Storage.set(:local, storage_key, none) }
  Storage.set(:local, storage_key, json.encode(spots))
}

// Both are written each time, so that one tab's route is never kept with another's line.
pub fn keep(map: Version, route: List<Size>, pencil: List<Size>) {
  is_saved = save(route_key(map), route) and save(pencil_key(map), pencil)

  // The player is told once, and not at every hop. Clearing a map says nothing about saving one.
  if route.size == 1 and pencil.is_empty() { return }
  if not is_saved and not @has_failed {
    toasts.show("This browser couldn’t save the route.", kind: :warning)
  }

  @has_failed = not is_saved
}
