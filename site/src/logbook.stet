// Keeps the best times in the browser, and deals with any that were damaged there.
import json
import storage
import widgets/toasts
import ./maps/version { Version }
import ./outing { Outing }
import ./rules/score { Logbook, Score }

const storage_key = "logbook"

live slot = storage.slot(storage_key, Logbook(), from_text: Logbook.from_text)
var has_warned_of_damage = false

task warn_of_damage {
  run while @slot.is_unreadable or @slot.value.had_bad_entries

  if @has_warned_of_damage { return }
  @has_warned_of_damage = true
  toasts.show("Some saved best times couldn’t be read.", kind: :warning)
}

pub fn best_score(map: Version) -> Score? { @slot.value.best.get(map.slug()) }

// Saves the trip's time if it's a best one, and drops any bad entries.
pub fn enter(finished: Outing) {
  latest = @slot.change(it => {
    finished.enter_in(edit it)
    it
  })

  // The slot saves nothing unless this was a best time, and the bad entries have to go either way.
  // If they can't, no time is lost, and the next load warns of them again.
  if latest.had_bad_entries { _ = Storage.set(:local, storage_key, json.encode(latest)) }
}
