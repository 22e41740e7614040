// The things that there are to show.
import json { Json }
import ./angles { Declination, RightAscension }
import ./site { Night }
import ./sky { Position }

pub type Name = Text where not it.is_blank(), "can't be blank"

// A kind shows well only once the Sun is lower than `highest_sun`, in degrees.
pub table Kind | highest_sun: Int {
  moon         | 0
  planet       | -3
  star         | -6
  double       | -6
  cluster      | -12
  globular     | -12
  nebula       | -12
  galaxy       | -12
  comet        | -12
  other        | -6
}

pub data SkyObject is Json {
  name: Name,
  kind: Kind,
  right_ascension: RightAscension,
  declination: Declination,
  // Something for the volunteer, such as an eyepiece or a fact to tell visitors.
  note: Text = "",
}

pub fn SkyObject.position(self, night: Night, minute: Int) -> Position {
  night.observer.locate(@right_ascension, @declination, night.moment(minute))
}

// **Same object.** Both are the Moon, or they're within 6′ of declination and 30 s of right
// ascension, which wraps at 24h. The limits are those of NOTES.md, and not the constants below.
pub spec fn are_one_object(a: SkyObject, b: SkyObject) -> Bool {
  if a.kind is :moon and b.kind is :moon { return true }

  north = a.declination.arcseconds - b.declination.arcseconds
  east = a.right_ascension.seconds - b.right_ascension.seconds
  -6 * 60 <= north <= 6 * 60 and any days in -1..=1 { -30 <= east + days * 24 * 60 * 60 <= 30 }
}

// Catalogs differ by a few arcminutes about the middle of a large object.
const same_within_arcseconds = 360
const same_within_seconds = 30

// Goes by coordinates, so that M42 and the Orion Nebula count as one object. There's only one
// Moon, though it may be entered twice because it moves.
pub fn SkyObject.is_same_as(self, other: SkyObject) -> Bool {
  claim result == are_one_object(self, other)
  claim if @right_ascension == other.right_ascension and @declination == other.declination {
    result
  }

  if @kind is :moon and other.kind is :moon { return true }

  seconds_apart = (@right_ascension.seconds - other.right_ascension.seconds).abs()
  min(seconds_apart, 86_400 - seconds_apart) <= same_within_seconds
    and (@declination.arcseconds - other.declination.arcseconds).abs() <= same_within_arcseconds
}

// If one volunteer is told about a clash, so is the other.
pub proof fn sameness_is_mutual(a: SkyObject, b: SkyObject) {
  claim a.is_same_as(b) == b.is_same_as(a)
}
