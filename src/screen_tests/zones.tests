// A time zone that doesn't fit the site, in the form and in a file.
import time { Date }
import tzdata
import /src/angles { Longitude }
import /src/app { App }
import /src/cards
import /src/forms { Form }
import /src/plan { Plan }
import /src/samples { hilltop, hilltop_with, pages }
import /src/schedule { Schedule }
import /src/site { ClockTime, Night, PartyDate, Site, ZoneName }
import ./desk { Desk, screen_after }

const victoria_keys = "Beacon Hill\r48.44 N\r123.29 W\rVictoria\r2027-01-09\r19:00\r21:00\r"

test "Australia's Victoria is refused for Canada's, where the Orion Nebula is behind the firs" {
  var desk = Desk(none)
  screen = desk.press(victoria_keys)
  expect desk.app.planner is none
  expect screen.contains("Australia/Victoria") and screen.contains("check the longitude too")
  expect screen.contains("Time zone       Victoria") and screen.contains("123.29 W")

  _ = desk.press("\x15America/Vancouver\x13nDob\r\rall 10, firs 60-150 35\r\r")
  expect desk.press("anOrion Nebula\rneb\r5 35 17\r-5 23 28\r\r\r")
    .contains("NOT APPROVED: it's behind the firs at 19:00")
}

test "a longitude on the wrong side is refused, unless the zone becomes UTC too" {
  var desk = Desk()
  expect desk.press("s\r\r\x15105.27 E\x13").contains("America/Denver is more than 4 hours from")
  expect desk.app.planner?.plan() == hilltop()

  screen = desk.press("\x15UTC\x13")
  expect screen.contains("18:15-20:45 UTC") and not screen.contains("CHECK THE TIME ZONE")
}

// Whether the clocks at the opening are within four hours of the time that the longitude gives, on
// that day or a day either side. It's worked out from what the clocks show, in 15ths of a second.
fn is_near_sun_time(site: Site) -> Bool {
  opening = Night.at(site).moment(0)
  clocks = tzdata.load(site.time_zone) else panic("not a zone")
  shown = clocks.to_local(opening).time
  by_clocks = 15 * (3600 * shown.hour + 60 * shown.minute + shown.second)
  by_sun = 15 * (opening - Moment.epoch()).seconds().floor_mod(86_400) + site.longitude.arcseconds
  [-24, 0, 24].any(hours => (by_clocks - by_sun + 15 * 3600 * hours).abs() <= 15 * 3600 * 4)
}

// The site is tried in the form and in a file. If its zone fits, nothing may say otherwise.
fn expect_told_unless(fits: Bool, site: Site) {
  var desk = Desk()
  desk.app.form = Form.for_site(site)
  expect (desk.app.submit_form() is none) == fits

  var plan = hilltop()
  plan.set_site(site)
  desk.app = App.new(plan)
  screens = ["", "c", "l", "l"].map(keys => desk.press(keys))
  for shown in screens + pages(cards.printout, plan) {
    head = shown.lines().first_items(4).join("\n")
    expect head.contains("CHECK THE TIME ZONE: {site.time_zone} ") == not fits
    expect shown.count("CHECK THE TIME ZONE") == if fits { 0 } else { 1 }
  }
}

test "wherever a zone is far from the site, the form refuses it, and the board and each card say so" (
  zone: u16,
  degrees: u16,
  date: PartyDate,
  opens: ClockTime,
) {
  names = tzdata.names()
  site = Site {
    ..hilltop().site,
    longitude: Longitude { arcseconds: (Int(degrees) * 37 % 361 - 180) * 3600 },
    time_zone: ZoneName.of(names[Int(zone) * 41 % names.size]) else panic("not a zone"),
    date,
    opens,
  }

  expect_told_unless(site.time_zone is "UTC" | "Etc/UTC" or is_near_sun_time(site), site)
}

test "a zone fits up to exactly four hours away, at the opening, and across the date line" {
  (zone, longitude, date, opens, fits) = each(
    ("America/Denver", "45 W", "2027-01-09", "18:15", true),
    ("America/Denver", "44.99 W", "2027-01-09", "18:15", false),
    ("America/Denver", "165 W", "2027-01-09", "18:15", true),
    ("America/Denver", "165 00 01 W", "2027-01-09", "18:15", false),
    ("America/Denver", "44.99 W", "2027-07-09", "18:15", true),
    ("America/Denver", "44.99 W", "2027-03-14", "01:59", false),
    ("America/Denver", "44.99 W", "2027-03-14", "03:00", true),
    ("Asia/Shanghai", "75.99 E", "2027-01-09", "18:15", true),
    ("Pacific/Kiritimati", "157.4 W", "2027-01-09", "18:15", true),
    ("Pacific/Pago_Pago", "179 E", "2027-01-09", "18:15", true),
    ("UTC", "105.27 E", "2027-01-09", "18:15", true),
    ("Etc/UTC", "180 W", "2027-01-09", "18:15", true),
    ("Europe/London", "105.27 E", "2027-01-09", "18:15", false),
  )

  expect_told_unless(fits, Site {
    ..hilltop().site,
    longitude: Longitude.read(longitude) else panic("not a longitude"),
    time_zone: ZoneName.of(zone) else panic("not a zone"),
    date: PartyDate.of(Date.parse(date) else panic("not a date")) else panic("too far off"),
    opens: ClockTime.read(opens) else panic("not a time"),
  })
}

fn with_far_zone() -> Plan { hilltop_with("America/Denver", "Etc/GMT-7") }

test "the warning about a file's zone goes when it's mended, and comes back with an undo" {
  var desk = Desk(with_far_zone())
  expect desk.press("").contains("CHECK THE TIME ZONE: Etc/GMT-7")
  expect desk.press("s\r\r\r\x15Denver\x13") == screen_after("")
  expect desk.press("u").contains("CHECK THE TIME ZONE: Etc/GMT-7")
}

test "the warning about a zone is whole on a small screen, and stays as a card scrolls" {
  var desk = Desk(with_far_zone(), (each(30, 80), each(8, 24)))
  screen = desk.press(each("", "jjjjj", "XXX", "c", "c\x1b[F"))
  expect screen.replace("│", " ")
    .words()
    .list()
    .join(" ")
    .contains("CHECK THE TIME ZONE: Etc/GMT-7")
}
