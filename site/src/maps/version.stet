// Each map as it was built, or with its gates turned. A version has its own address and saved data.
import ../rules/puzzle { Puzzle }
import ../rules/routes { works }
import ./atlas { MapId }

const turned_suffix = "-turned"

pub data Version { id: MapId, is_turned: Bool }

pub fn Version.ordinary(id: MapId) -> Version { Version { id, is_turned: false } }
pub fn Version.other(self) -> Version { Version { id: @id, is_turned: not @is_turned } }

// Returns none if the gates are turned, and that leaves no trip that works.
pub fn Version.build(self) -> Puzzle? {
  claim if not @is_turned { identical(result, some(@id.build())) }

  // A turned map differs from the ordinary one only in how its gates start.
  claim if @is_turned and result is some(turned) {
    turned.best.valley.is_turned_from(@id.build().best.valley)
  }

  // It's never withheld if she could get home on it.
  claim every route: List<Size> {
    if works(@id.build().best.valley.turned(), route) { result is not none }
  }

  built = @id.build()
  if @is_turned { built.turned() } else { built }
}

pub fn Version.title(self) -> Text {
  if @is_turned { "{@id.title()}, turned" } else { @id.title() }
}

pub fn Version.slug(self) -> Text {
  if @is_turned { @id.slug() + turned_suffix } else { @id.slug() }
}

pub fn Version.from_slug(slug: Str) -> Version? {
  if MapId.from_slug(slug) is some(id) { return Version.ordinary(id) }
  Version { id: try MapId.from_slug(try slug.strip_suffix(turned_suffix)), is_turned: true }
}

// So no two versions share an address, or a best time.
pub proof fn a_link_leads_back(version: Version) {
  claim Version.from_slug(version.slug()) == version
}

// Every address of an ordinary map still leads there, and its best time is under the same name.
pub proof fn ordinary_names_stand(slug: Str, id: MapId) {
  claim if MapId.from_slug(slug) == id {
    Version.from_slug(slug) == Version { id, is_turned: false }
  }

  claim Version { id, is_turned: false }.slug() == id.slug()
}
