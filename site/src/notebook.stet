// Keeps each map's route in the browser. Every map has a key of its own, so that tabs on different
// maps never write over each other.
import json
import widgets/toasts
import ./maps/atlas { MapId }

var has_failed = false

fn storage_key(map: MapId) -> Text { "route/{map.slug()}" }

// It's empty if none was kept, or it can't be read.
pub fn route_on(map: MapId) -> List<Size> {
  text = Storage.get(:local, storage_key(map)) else return []
  json.try_decode<List<Size>>(text) else []
}

pub fn keep(map: MapId, route: List<Size>) {
  if route.size == 1 {
    _ = Storage.set(:local, storage_key(map), none)
    return
  }

  // The player is told once, and not at every hop.
  is_saved = Storage.set(:local, storage_key(map), json.encode(route))
  if not is_saved and not @has_failed {
    toasts.show("This browser couldn’t save the route.", kind: :warning)
  }

  @has_failed = not is_saved
}
