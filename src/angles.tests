import random

test "a declination is read as atlases print it" {
  text = each(
    "-5 23 28",
    "−05° 23′ 28\u{2033}",
    "-5:23:28",
    "-5d23m28s",
    "5 23 28 S",
    "5d23m28s S",
    "-5.3911",
  )
  expect Declination.read(text) == Declination { arcseconds: -19_408 }
}

test "the sign of a declination covers its minutes, even at zero degrees" {
  expect Declination.read("-00 49") == Declination { arcseconds: -2940 }
}

test "a final s after minutes is for seconds, and not for south" {
  expect Declination.read("41d16m09s") == Declination { arcseconds: 148_569 }
}

test "a capital S after minutes that are marked with a small m is for south" {
  expect Latitude.read(each("33d 52m 08 S", "33d52m08S")) == Latitude { arcseconds: -121_928 }
}

test "what isn't a declination is refused" {
  text =
    each("", "-", "90 00 01", "5 60", "5.5 30", "1 2 3 4", "5h35m", "-5 S", "5 W", "1e1", "30'")
  expect Declination.read(text) is none
}

test "a right ascension is read in hours or in degrees" {
  text = each("5 35 17", "05h 35m 17.3s", "5:35:17", "5 35.28", "5.588h", "83.82°", "83.82d")
  expect RightAscension.read(text) == RightAscension { seconds: 20_117 }
}

test "a right ascension that's out of range or has no unit is refused" {
  expect RightAscension.read(each("10.68", "5", "24 00", "360d", "-1 30", "")) is none
}

expect RightAscension.read("23 59 59.9") == RightAscension { seconds: 0 }

test "a site's angles are read with a sign or a side" {
  expect Latitude.read(each("33.5 S", "33.5s", "-33 30")) == Latitude { arcseconds: -120_600 }
  expect Longitude.read(each("105.25 W", "-105 15")) == Longitude { arcseconds: -378_900 }
  expect Longitude.read(each("13.5e", "+13.5")) == Longitude { arcseconds: 48_600 }
}

test "a longitude has to say which side it's on" {
  expect Longitude.read(each("105.25", "181 E", "10 N", "-10 W")) is none
}

test "a point straight after a unit's mark continues the number before that mark" {
  expect RightAscension.read(each("5h.588", "83°.82", "5h35m17s.3"))?.text() == "05h35m17s"
  expect RightAscension.read("5h35m.3")?.text() == "05h35m18s"
  expect Declination.read("-5°.39")?.text() == `-05°23'24"`
  expect Declination.read("-5°23'.5")?.text() == `-05°23'30"`
  expect Latitude.read("40°.5 N")?.text() == `40°30'00" N`
  expect Longitude.read("105°.27 W")?.text() == `105°16'12" W`
}

test "only an angle's first number may begin with a point" {
  expect RightAscension.read(each("5h .588", "5 35 .3", "5:.588", "5h.588 10m")) is none
  expect Declination.read("-5 .39") is none
  expect RightAscension.read(".5h")?.text() == "00h30m00s"
  expect Declination.read("-.39")?.text() == `-00°23'24"`
}

test "a first number of four digits is refused, and one of three is read" {
  expect Declination.read(each("-0045", "+0003.5", "-0005°.39")) is none
  expect RightAscension.read("0005h") is none
  expect Latitude.read("0045 S") is none and Longitude.read("0005 W") is none
  expect Declination.read("-00 45")?.text() == `-00°45'00"`
  expect Declination.read("-045")?.text() == `-45°00'00"`
  expect Declination.read(each("-5.3912", "-005°.3912"))?.text() == `-05°23'28"`
}

// Each way to write 33 52 08, and whether a side that follows it can only be a side.
fn spelling() -> (Text, Bool) {
  (degrees, minutes, seconds) =
    each(("d", "m", "s"), ("D", "M", "S"), ("°", "m", "s"), ("°", "'", `"`), (":", ":", ""))

  (before, after) = each(("", ""), ("", " "), (" ", " "))
  last_mark = each("{before}{seconds}", "")
  ("33{before}{degrees}{after}52{before}{minutes}{after}08{last_mark}", minutes != "M")
}

test "however an angle is written, it's never read as being on the other side of the equator" {
  (angle, _) = spelling()
  (text, sign) = each(
    (angle, 1),
    ("+{angle}", 1),
    ("-{angle}", -1),
    ("{angle}{each("N", " N", " n")}", 1),
    ("{angle}{each(" S", " s")}", -1),
  )

  if Latitude.read(text) is some(latitude) { expect latitude.arcseconds == sign * 121_928 }
  expect Declination.read(text)?.arcseconds == Latitude.read(text)?.arcseconds
}

test "however an angle is written, a sign or a clear side is enough, and both are refused" {
  (angle, is_side_clear) = spelling()
  expect Latitude.read("-{angle}") == Latitude { arcseconds: -121_928 }
  expect Latitude.read("{angle} N") == Latitude { arcseconds: 121_928 }
  if is_side_clear {
    expect Latitude.read("{angle}{each("S", " S")}") == Latitude { arcseconds: -121_928 }
    expect Latitude.read("{each("+", "-")}{angle} {each("N", "S")}") is none
  }
}

// Some text, and the angle that its writer meant, in thousandths of a second. That's none if nobody
// could be sure of it.
data Written { text: Text, meant: Int? }

// Writes one to three numbers, with these marks or without, and a fraction wherever one might go.
fn write_angle(marks: [Str], edit rng: random.Rng) -> Written {
  var text = "", seconds = 0
  last = rng.below(3)
  for place in 0..=last {
    if place > 0 {
      text.add([marks[place - 1], "{marks[place - 1]} ", " ", ":"][rng.below(4)])
    }

    number = rng.below(if place == 0 { 23 } else { 60 })
    text.add(number.zero_pad(1 + rng.below(3)))
    seconds += number * 60.pow(2 - place)
  }

  thousandths = rng.below(1000)
  (fraction, mark) = (".{thousandths.zero_pad(3)}", marks[last])
  meant = 1000 * seconds + thousandths * 60.pow(2 - last)
  clear = ["{fraction}{mark}", "{fraction} {mark}", "{mark}{fraction}", " {mark}{fraction}"]
  if rng.below(2) == 0 { return Written { text: text + clear[rng.below(4)], meant } }

  second_mark = ["h", "d", "m", "'", `"`][rng.below(5)]
  unclear = [
    "{mark} {fraction}",
    " {fraction}",
    ":{fraction}",
    "{mark}{fraction} 10",
    "{fraction}{mark}{fraction}",
    "{mark}{fraction}{second_mark}",
    "{mark}{second_mark}",
  ]

  Written { text: text + unclear[rng.below(unclear.size)], meant: none }
}

// `unit` is how many thousandths of a written second there are in each second that was read.
fn Written.is_read_as(self, seconds: Int?, unit: Int = 1000) -> Bool {
  meant = @meant else return seconds is none
  seconds is some(found) and 2 * (found * unit - meant).abs() <= unit.abs()
}

test "an angle that's accepted is the one that was written, to the nearest second" (seed: u32) {
  var rng = random.new(seed)
  hours = write_angle(["h", "m", "s"], edit rng)
  expect hours.is_read_as(RightAscension.read(hours.text)?.seconds)

  marks = [["d", "m", "s"], ["°", "'", `"`], ["º", "′", "\u{2033}"]][rng.below(3)]
  degrees = write_angle(marks, edit rng)
  expect degrees.is_read_as(Declination.read("{degrees.text} N")?.arcseconds)
  expect degrees.is_read_as(Latitude.read("{degrees.text} S")?.arcseconds, unit: -1000)
  expect degrees.is_read_as(Longitude.read("-{degrees.text}")?.arcseconds, unit: -1000)
  if degrees.text.contains(marks[0]) {
    expect degrees.is_read_as(RightAscension.read(degrees.text)?.seconds, unit: 15_000)
  }
}

test "an angle whose numbers are run together is never taken for a count of degrees or hours" {
  (whole, minutes) = (each(0..3).zero_pad(each(2, 3)), each(0..60).zero_pad(2))
  digits = "{whole}{minutes}{each("", ".5", "00", "30.5")}"
  expect Declination.read("{each("", "+", "-")}{digits}") is none
  expect Latitude.read("{digits} N") is none and Longitude.read("{digits} W") is none
  expect RightAscension.read("{digits}h") is none and RightAscension.read("{digits}d") is none
}

test "each angle reads back as it's printed" (
  latitude: Latitude,
  longitude: Longitude,
  right_ascension: RightAscension,
  declination: Declination,
) {
  expect Latitude.read("{latitude}") == latitude
  expect Longitude.read("{longitude}") == longitude
  expect RightAscension.read("{right_ascension}") == right_ascension
  expect Declination.read("{declination}") == declination
}

test "no text makes a reader panic" (text: Text) {
  _ = (Latitude.read(text), Longitude.read(text), RightAscension.read(text), Declination.read(text))
}
