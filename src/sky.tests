import time

fn moment(text: Str) -> Moment { time.parse(text) else panic("not a time") }

fn observer(latitude: Str, longitude: Str) -> Observer {
  Observer {
    latitude: Latitude.read(latitude) else panic("not a latitude"),
    longitude: Longitude.read(longitude) else panic("not a longitude"),
  }
}

fn in_radians(right_ascension: F64, declination: F64) -> Equatorial {
  Equatorial {
    right_ascension: right_ascension.to_radians(),
    declination: declination.to_radians(),
  }
}

test "sidereal time matches Meeus's example 12.b" {
  days = days_since_2000(moment("1987-04-10T19:21:00Z"))
  expect greenwich_sidereal_degrees(days).is_near(128.7378734, 0.0001)
}

test "Venus from Washington matches Meeus's example 13.b" {
  days = days_since_2000(moment("1987-04-10T19:21:00Z"))
  position = observer("38 55 17 N", "77 03 56 W").position_of(in_radians(347.31934, -6.71989), days)
  expect position == Position { bearing: 24_803, height: 1512 }
  expect position.compass_point() == :west
}

test "precession matches Meeus's example 21.b" {
  place = precessed(in_radians(41.054063, 49.227750), 10_543.69)
  expect place.right_ascension.to_degrees().is_near(41.547214, 0.0001)
  expect place.declination.to_degrees().is_near(49.348483, 0.0001)
}

test "the Sun matches Meeus's example 25.a" {
  place = sun(days_since_2000(moment("1992-10-13T00:00:00Z")))
  expect place.right_ascension.to_degrees().floor_mod(360.0).is_near(198.38083, 0.01)
  expect place.declination.to_degrees().is_near(-7.78507, 0.01)
}

test "the midwinter Sun is in the north at noon in Sydney, and rose in the northeast" {
  sydney = observer("33.87 S", "151.21 E")
  noon = sydney.locate_sun(moment("2027-06-21T01:57:00Z"))
  expect noon.compass_point() == :north and noon.height_degrees() == 33
  expect sydney.locate_sun(moment("2027-06-20T21:00:00Z")).compass_point() == :northeast
}

test "Polaris stays within a degree of the pole" (site: Observer, minutes: u16) {
  at = moment("2027-01-09T00:00:00Z") + 1m * Int(minutes)
  polaris = site.locate(RightAscension { seconds: 9109 }, Declination { arcseconds: 321_351 }, at)
  expect (F64(polaris.height) / 100.0).is_near(site.latitude.degrees(), 0.65)
}

test "any object has a position from any site" (
  site: Observer,
  right_ascension: RightAscension,
  declination: Declination,
  seconds: u32,
) {
  _ = site.locate(right_ascension, declination, Moment.from_seconds(seconds))
}

expect Position { bearing: 35_960, height: -60 }.bearing_degrees() == 0
expect Position { bearing: 35_960, height: -60 }.height_degrees() == -1
