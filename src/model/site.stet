// The streets that are counted.
import json { Json }
import tzdata
import zone { Zone }

pub type Mode = bicycle | vehicle
pub Mode is Json

// A name that planners choose for use in paths and uploads, such as "elm-st" or "north".
pub type Slug = Text where is_slug(it), "must be 1 to 64 lower-case letters, digits or hyphens"

pub type Name = Text where not it.is_blank() and it.size <= 200, "must be 1 to 200 bytes of text"

pub type ZoneName = Text where tzdata.load(it) is not none, "must be a zone such as Europe/Oslo"

pub const max_directions = 4

pub type Directions = List<Slug>
  where 1 <= it.size <= max_directions and Set.of(it).size == it.size,
    "must be 1 to 4 different names"

pub type CounterKind = permanent | short

// How one mode is counted at a site. Listing the directions is what lets us tell that one of them
// hasn't reported.
pub data Counter is Json { kind: CounterKind, directions: Directions }

// Each mode has its own counter, since a one-way street may have a two-way cycle track, and a
// permanent bicycle counter may stand where cars are only counted for a week.
pub data Site is Json {
  name: Name,
  time_zone: ZoneName,
  bicycle: Counter? = none,
  vehicle: Counter? = none,
}

pub fn Site.counter(self, mode: Mode) -> Counter? {
  match mode {
    :bicycle => @bicycle
    :vehicle => @vehicle
  }
}

pub fn Site.zone(self) -> Zone {
  tzdata.load(@time_zone) else panic("a ZoneName can be loaded")
}

fn is_slug(text: Str) -> Bool {
  1 <= text.size <= 64 and text.bytes.all(byte => byte is 'a'..='z' | '0'..='9' | '-')
}
