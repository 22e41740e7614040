// Where things are in the sky. The formulas are from Meeus, Astronomical Algorithms, chapters 12,
// 13, 21 and 25. Refraction is left out, since it only ever lifts an object clear of the trees.
import ./angles { Declination, Latitude, Longitude, RightAscension }

// Positions are whole hundredths of a degree, so that comparing one with a skyline is exact.
pub const hundredths_per_degree = 100
pub const full_turn = 36_000

// Clockwise from true north.
pub type Bearing = Int where 0 <= it < full_turn
pub type Height = Int where -9000 <= it <= 9000

pub data Position { bearing: Bearing, height: Height }
pub data Observer { latitude: Latitude, longitude: Longitude }

pub table CompassPoint | label: Str {
  north                | "N"
  northeast            | "NE"
  east                 | "E"
  southeast            | "SE"
  south                | "S"
  southwest            | "SW"
  west                 | "W"
  northwest            | "NW"
}

pub fn CompassPoint.degrees(self) -> Int { Int(self) * 45 }

pub fn Position.compass_point(self) -> CompassPoint {
  claim is_within(result.degrees() * 100, @bearing, 2250)

  CompassPoint.all[(@bearing + full_turn / 16) / (full_turn / 8) % 8]
}

pub fn Position.bearing_degrees(self) -> Int {
  claim 0 <= result < 360 and is_within(result * 100, @bearing, 50)

  (@bearing + 50) / hundredths_per_degree % 360
}

pub fn Position.height_degrees(self) -> Int {
  claim -50 <= result * 100 - @height <= 50

  (@height + 50).floor_div(hundredths_per_degree)
}

// Compares two bearings the short way round, in hundredths of a degree.
spec fn is_within(a: Int, b: Int, most: Int) -> Bool {
  max(a - b, b - a) <= most or max(a - b, b - a) >= 36_000 - most
}

// The coordinates are for the year 2000, as catalogs give them.
pub fn Observer.locate(
  self,
  right_ascension: RightAscension,
  declination: Declination,
  at: Moment,
) -> Position {
  days = days_since_2000(at)
  in_2000 = Equatorial {
    right_ascension: right_ascension.degrees().to_radians(),
    declination: declination.degrees().to_radians(),
  }

  @position_of(precessed(in_2000, days), days)
}

pub fn Observer.locate_sun(self, at: Moment) -> Position {
  days = days_since_2000(at)
  @position_of(sun(days), days)
}

// Both are in radians.
data Equatorial { right_ascension: F64, declination: F64 }

// Counts from noon on 1 January 2000.
fn days_since_2000(at: Moment) -> F64 { F64(at.seconds() - 946_728_000) / 86_400.0 }

fn greenwich_sidereal_degrees(days: F64) -> F64 {
  (280.46061837 + 360.98564736629 * days).floor_mod(360.0)
}

fn precessed(in_2000: Equatorial, days: F64) -> Equatorial {
  centuries = days / 36_525.0
  zeta = ((2306.2181 + 0.30188 * centuries) * centuries / 3600.0).to_radians()
  z = ((2306.2181 + 1.09468 * centuries) * centuries / 3600.0).to_radians()
  theta = ((2004.3109 - 0.42665 * centuries) * centuries / 3600.0).to_radians()

  turned = in_2000.right_ascension + zeta
  (sine, cosine) = (in_2000.declination.sin(), in_2000.declination.cos())
  a = cosine * turned.sin()
  b = theta.cos() * cosine * turned.cos() - theta.sin() * sine
  c = theta.sin() * cosine * turned.cos() + theta.cos() * sine
  Equatorial { right_ascension: a.atan2(b) + z, declination: c.atan2(a.hypot(b)) }
}

fn sun(days: F64) -> Equatorial {
  anomaly = (357.528 + 0.9856003 * days).floor_mod(360.0).to_radians()
  mean_longitude = (280.460 + 0.9856474 * days).floor_mod(360.0)
  longitude = (mean_longitude + 1.915 * anomaly.sin() + 0.020 * (2.0 * anomaly).sin()).to_radians()
  tilt = (23.439 - 0.0000004 * days).to_radians()
  Equatorial {
    right_ascension: (tilt.cos() * longitude.sin()).atan2(longitude.cos()),
    declination: (tilt.sin() * longitude.sin()).asin(),
  }
}

fn Observer.position_of(self, place: Equatorial, days: F64) -> Position {
  sidereal_time = (greenwich_sidereal_degrees(days) + @longitude.degrees()).to_radians()
  hour_angle = sidereal_time - place.right_ascension
  latitude = @latitude.degrees().to_radians()
  (sine, cosine) = (place.declination.sin(), place.declination.cos())

  east = -cosine * hour_angle.sin()
  north = latitude.cos() * sine - latitude.sin() * cosine * hour_angle.cos()
  up = latitude.sin() * sine + latitude.cos() * cosine * hour_angle.cos()
  Position {
    bearing: in_hundredths(east.atan2(north)).floor_mod(full_turn),
    height: in_hundredths(up.atan2(east.hypot(north))),
  }
}

fn in_hundredths(radians: F64) -> Int {
  (radians.to_degrees() * 100.0).round().to_int() else panic("an angle is always finite")
}
