// The things that there are to show.
import json { Json }
import ./angles { Declination, RightAscension }
import ./minute_set { MinuteSet }
import ./site { Night }
import ./sky { Position }
import ./skyline { Skyline }

pub type Name = Text where not it.is_blank(), "can't be blank"

// A kind shows well only once the Sun is lower than `highest_sun`, in degrees.
pub table Kind | highest_sun: Int {
  moon         | 0
  planet       | -3
  star         | -6
  double       | -6
  cluster      | -12
  globular     | -12
  nebula       | -12
  galaxy       | -12
  comet        | -12
  other        | -6
}

pub data SkyObject is Json {
  name: Name,
  kind: Kind,
  right_ascension: RightAscension,
  declination: Declination,
  // Something for the volunteer, such as an eyepiece or a fact to tell visitors.
  note: Text = "",
}

pub fn SkyObject.position(self, night: Night, minute: Int) -> Position {
  night.observer.locate(@right_ascension, @declination, night.moment(minute))
}

// Says when it clears this skyline while the party is open, as in "18:15-19:05, 20:10-20:45".
pub fn SkyObject.times_in_view(self, skyline: Skyline, night: Night) -> Text {
  in_view = MinuteSet.up_to(night.length, minute => skyline.is_cleared_by(@position(night, minute)))
  if in_view.runs.is_empty() { return "never" }
  in_view.runs.map(((first, last)) => "{night.clock(first)}-{night.clock(last)}").join(", ")
}

// **Same object.** Both are the Moon, or they're within 6′ of declination and 30 s of right
// ascension, which wraps at 24h. Toward a pole, that becomes 24 s × 90° / the distance from the
// pole. The limits are those of NOTES.md, and not the constants below.
pub spec fn are_one_object(a: SkyObject, b: SkyObject) -> Bool {
  if a.kind is :moon and b.kind is :moon { return true }

  north = a.declination.arcseconds - b.declination.arcseconds
  east = a.right_ascension.seconds - b.right_ascension.seconds
  from_pole = 90 * 3600 - max(a.declination.arcseconds.abs(), b.declination.arcseconds.abs())
  -6 * 60 <= north <= 6 * 60 and any days in -1..=1 {
    apart = (east + days * 24 * 60 * 60).abs()
    apart <= 30 or apart * from_pole <= 24 * 90 * 3600
  }
}

// Catalogs differ by a few arcminutes about the middle of a large object.
const same_within_arcseconds = 360
const same_within_seconds = 30

const arcseconds_to_pole = 324_000
const arcseconds_per_second = 15

// Goes by coordinates, so that M42 and the Orion Nebula count as one object. There's only one
// Moon, though it may be entered twice because it moves.
pub fn SkyObject.is_same_as(self, other: SkyObject) -> Bool {
  claim result == are_one_object(self, other)
  claim if @right_ascension == other.right_ascension and @declination == other.declination {
    result
  }

  if @kind is :moon and other.kind is :moon { return true }

  if (@declination.arcseconds - other.declination.arcseconds).abs() > same_within_arcseconds {
    return false
  }

  one_way = (@right_ascension.seconds - other.right_ascension.seconds).abs()
  seconds_apart = min(one_way, 86_400 - one_way)

  // A second of right ascension covers less sky toward a pole. Shrinking it in a straight line, in
  // place of a cosine, errs on the side of a clash and keeps this in whole numbers.
  from_pole =
    arcseconds_to_pole - max(@declination.arcseconds.abs(), other.declination.arcseconds.abs())
  seconds_apart <= same_within_seconds
    or seconds_apart * arcseconds_per_second * from_pole
      <= same_within_arcseconds * arcseconds_to_pole
}

// Returns the positions of those that are the same object as this one. A break has no twins.
pub fn twins_of(shown: SkyObject?, candidates: [SkyObject?]) -> List<Size> {
  object = shown else return []
  var twins = List<Size>()
  for index, candidate in candidates {
    if candidate is some(other) and object.is_same_as(other) { twins.push(index) }
  }

  twins
}

// If one volunteer is told about a clash, so is the other.
pub proof fn sameness_is_mutual(a: SkyObject, b: SkyObject) {
  claim a.is_same_as(b) == b.is_same_as(a)
  claim are_one_object(a, b) == are_one_object(b, a)
}
