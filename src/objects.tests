import ./samples { hilltop }

fn at(right_ascension: Str, declination: Str) -> SkyObject {
  SkyObject {
    name: "x",
    kind: :other,
    right_ascension: RightAscension.read(right_ascension) else panic("not a right ascension"),
    declination: Declination.read(declination) else panic("not a declination"),
  }
}

test "two catalogs' coordinates for the Pleiades are the same object" {
  expect at("3 47 24", "24 07").is_same_as(at("3 47.0", "24 06"))
}

test "two entries for NGC 188, which are 1′ apart near the pole, are the same object" {
  expect at("0 48 26", "85 15.3").is_same_as(at("0 47 28", "85 15"))
}

test "an object is the same on both sides of 0h" {
  expect at("23 59 50", "10").is_same_as(at("0 00 10", "10"))
}

test "entries 6′ and 30 s apart are the same object, and any further apart aren't" {
  middle = at("12 00 00", "20 00 00")
  expect middle.is_same_as(at(each("11 59 30", "12 00 30"), each("19 54 00", "20 06 00")))
  expect not middle.is_same_as(at(each("11 59 29", "12 00 31"), "20 00 00"))
  expect not middle.is_same_as(at("12 00 00", each("19 53 59", "20 06 01")))
}

test "the limits are the same across 0h and the equator" {
  expect at("23 59 45", "-0 03").is_same_as(at("0 00 15", "+0 03"))
  expect not at("23 59 45", "-0 03").is_same_as(at("0 00 16", "+0 03"))
  expect not at("23 59 45", "-0 03").is_same_as(at("0 00 15", "+0 03 01"))
}

// The angle between two entries in the sky, by the haversine formula.
fn arcminutes_apart(a: SkyObject, b: SkyObject) -> F64 {
  (first, second) = (a.declination.degrees().to_radians(), b.declination.degrees().to_radians())
  east = (a.right_ascension.degrees() - b.right_ascension.degrees()).to_radians()
  haversine =
    ((first - second) / 2.0).sin().powi(2) + first.cos() * second.cos() * (east / 2.0).sin().powi(2)
  2.0 * haversine.sqrt().asin().to_degrees() * 60.0
}

fn placed(seconds: Int, arcseconds: Int) -> SkyObject {
  SkyObject {
    ..at("0h", "0"),
    right_ascension: RightAscension { seconds: seconds % 86_400 },
    declination: Declination { arcseconds: arcseconds.clamp(-324_000, 324_000) },
  }
}

test "anywhere in the sky, entries within 6′ are one object, and those 15′ apart aren't" {
  from_pole = each(0, 60, 179, 180, 400, 1000, 2650, 17_000, 72_000, 160_000, 260_000, 324_000)
  declination = each(1, -1) * (324_000 - from_pole)
  first = placed(86_390, declination)
  for north in -420..=420 by 60 {
    var east = 0
    while east <= 43_200 {
      second = placed(86_390 + east, declination + north)
      apart = arcminutes_apart(first, second)
      if apart <= 6.0 { expect first.is_same_as(second) }
      if apart >= 15.0 { expect not first.is_same_as(second) }
      east += 1 + east / 50
    }
  }
}

test "close neighbors are different objects" {
  expect not at("9 55 33", "69 03 55").is_same_as(at("9 55 52", "69 40 47"))  // M81 and M82
  expect not at("2 19 00", "57 08").is_same_as(at("2 22 00", "57 08"))        // The Double Cluster
}

test "the Moon is one object, wherever it was entered" {
  early = SkyObject { ..at("21 00", "-17"), kind: :moon }
  expect early.is_same_as(SkyObject { ..at("21 06", "-16 30"), kind: :moon })
}

test "two planets aren't one object, and nor are the Moon and a star" {
  (here, there) = (at("21 00", "-17"), at("21 06", "-16 30"))
  expect not SkyObject { ..here, kind: :planet }.is_same_as(SkyObject { ..there, kind: :planet })
  expect not SkyObject { ..here, kind: :moon }.is_same_as(SkyObject { ..there, kind: :star })
}

test "an object's twins are found by their coordinates, and a break has none" {
  (m42, m81) = (at("5 35 17", "-5 23 28"), at("9 55 33", "69 03 55"))
  shown: List<SkyObject?> = [m42, none, m81, at("5 35 24", "-5 27")]
  expect twins_of(m42, shown) == [0, 3] and twins_of(none, shown) == []
}

test "the times in view leave out what's behind an obstacle" {
  sample = hilltop()
  (saturn, night) = (sample.objects[0], Night.at(sample.site))
  expect saturn.times_in_view(Skyline.parse("220-221 60"), night) == "18:15-19:11, 19:15-20:45"
  expect saturn.times_in_view(Skyline.parse("all 80"), night) == "never"
}
