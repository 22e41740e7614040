fn night(date: Str, opens: Str, closes: Str) -> Night {
  Night.at(json.decode<Site>("""
    \{"name": "Hilltop", "latitude": "40 N", "longitude": "105 W", "time_zone": "America/Denver",
     "date": "{date}", "opens": "{opens}", "closes": "{closes}"}
    """))
}

test "a night is timed by the site's clocks" {
  winter = night("2027-01-09", "18:30", "21:00")
  expect winter.length == 150 and winter.clock(45) == "19:15"
  expect "{winter.moment(0)}" == "2027-01-10T01:30:00.000Z"
  expect winter.heading() == "Sat 9 Jan 2027, 18:30-21:00 MST"
  expect "{night("2027-07-09", "18:30", "21:00").moment(0)}" == "2027-07-10T00:30:00.000Z"
}

test "a night can run past midnight" {
  late = night("2027-01-09", "22:00", "1:30")
  expect late.length == 210 and late.clock(125) == "00:05"
}

test "a night when the clocks change has its real length" {
  spring = night("2027-03-13", "23:00", "04:00")
  expect spring.length == 240 and spring.clock(179) == "01:59" and spring.clock(180) == "03:00"
  expect night("2027-11-06", "23:00", "04:00").length == 360
}

test "a night that opens in a skipped hour doesn't close before it opens" {
  expect night("2027-03-14", "02:30", "03:10").length == 10
}

test "a time that the clocks show twice means the first" {
  expect "{night("2027-11-07", "01:30", "03:00").moment(0)}" == "2027-11-07T07:30:00.000Z"
  expect night("2027-11-06", "23:00", "01:30").length == 150
}

test "a party closes the next day unless its closing time is later than its opening time" {
  expect night("2027-01-09", "18:30", "18:31").length == 1
  expect night("2027-01-09", "18:30", "18:30").length == 1440
  expect night("2027-01-09", "18:30", "18:29").length == 1439
}

test "a date far from now is refused" {
  expect night(each("1899-12-31", "2200-01-01"), "18:30", "21:00") fails json.Error {
    path: "date",
    ..,
  }
}

test "what isn't a time on the 24-hour clock is refused" {
  expect ClockTime.read(each("24:00", "7", "7:5", "7:60", "7:30pm", "-1:00")) is none
}

test "a zone is found by its name or its city" {
  expect find_zone(each("America/New_York", "america/new_york", " new york ")) == "America/New_York"
  expect find_zone(each("", "Atlantis", "America")) is none
  expect find_zone("Central") is none  // The US and Canada each have one.
}

// The database's Etc/GMT-7 is seven hours ahead of Greenwich.
test "GMT-7 isn't taken for the city of Etc/GMT-7" { expect find_zone("GMT-7") is none }

test "an offset that's typed as a zone is refused, or else means what it says" {
  hours = each(-14..=14)
  typed = "{each("GMT", "gmt", "UTC", "")}{if hours < 0 { "-" } else { "+" }}{hours.abs()}"
  clocks = tzdata.load(find_zone(typed) else return) else panic("not a zone")
  expect clocks.format("%H", Moment.epoch()) == hours.floor_mod(24).zero_pad(2)
}

test "every zone is found by its full name, so the site's form keeps the one that it has" {
  for name in tzdata.names() { expect find_zone(name) == ZoneName.of(name) }
}
