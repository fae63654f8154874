// The page's address, which always names the map, so that it can be shared and Back returns to it.
import router
import widgets/toasts
import ./logbook
import ./maps/atlas { Survey }
import ./maps/version { Version }

pub live slug = router.query("map")

// Without a link to a map, the player gets the first survey that they haven't finished.
pub fn wanted_map() -> Version {
  surveys = Survey.all.map(survey => Version.ordinary(:survey(survey)))
  unfinished = surveys.first_where(survey => logbook.best_score(survey) is none)
  Version.from_slug(@slug else "") else unfinished else surveys[0]
}

// Makes the address name the map that has opened, and says why if it had asked for another.
pub fn correct_to(opened: Version) {
  if @slug is some(slug) and Version.from_slug(slug) is none {
    toasts.show("That link doesn’t lead to a map.", kind: :warning)
  } else if wanted_map().is_turned and not opened.is_turned {
    toasts.show(
      "That map has no way home with its gates turned, so this is the ordinary one.",
      kind: :warning,
    )
  }

  if @slug != opened.slug() { router.replace("?map={opened.slug()}") }
}
