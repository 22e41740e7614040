fn at(right_ascension: Str, declination: Str) -> SkyObject {
  SkyObject {
    name: "x",
    kind: :other,
    right_ascension: RightAscension.read(right_ascension) else panic("not a right ascension"),
    declination: Declination.read(declination) else panic("not a declination"),
  }
}

test "two catalogs' coordinates for the Pleiades are the same object" {
  expect at("3 47 24", "24 07").is_same_as(at("3 47.0", "24 06"))
}

test "an object is the same on both sides of 0h" {
  expect at("23 59 50", "10").is_same_as(at("0 00 10", "10"))
}

test "close neighbors are different objects" {
  expect not at("9 55 33", "69 03 55").is_same_as(at("9 55 52", "69 40 47"))  // M81 and M82
  expect not at("2 19 00", "57 08").is_same_as(at("2 22 00", "57 08"))        // The Double Cluster
}

test "the Moon is one object, wherever it was entered" {
  early = SkyObject { ..at("21 00", "-17"), kind: :moon }
  expect early.is_same_as(SkyObject { ..at("21 06", "-16 30"), kind: :moon })
}
