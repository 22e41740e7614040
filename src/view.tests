import time { Date }
import tzdata
import ./angles { Longitude }
import ./cards
import ./plan { Place, Plan, Telescope }
import ./pocket
import ./samples { all_wrong, hilltop, hilltop_with, short_night }
import ./schedule { Schedule }
import ./screen_tests/desk { Desk, plan_after, screen_after }
import ./site { ClockTime, Night, PartyDate, Site, ZoneName }

test "any keys on any screen draw without a panic" (choices: List<u8>, columns: u8, rows: u8) {
  var desk = Desk(hilltop(), (columns, rows % 50))
  _ = desk.press("")
  for choice in choices.first_items(15) {
    events = desk.session.active_events()
    desk.session.send_event(events[choice % events.size])
    _ = desk.press("")
  }
}

const site_keys = "Beach\r33.87 S\r151.21 E\rsydney\r2027-06-05\r18:00\r21:00\r"

test "a new plan begins by asking for the site" {
  var desk = Desk(none)
  expect desk.press("").contains("Where and when")
  expect desk.press(site_keys).contains("Beach · Sat 5 Jun 2027, 18:00-21:00 AEST")
}

test "canceling the first form quits" {
  var desk = Desk(none)
  _ = desk.press("\x1b")
  expect desk.session.has_quit() and desk.app.planner is none
}

test "a mistake keeps the form open, at the field that has it" {
  var desk = Desk(none)
  screen = desk.press(site_keys.replace("151.21 E", "151.21"))
  expect screen.contains(`Longitude can't be "151.21".`) and screen.contains("With its side")
  expect not desk.press(" E").contains("can't be")
  expect desk.press("\x13").contains("Beach · Sat 5 Jun 2027")
}

test "letters typed in a form aren't commands, and Esc drops them" {
  var desk = Desk()
  expect desk.press("sqxu").contains("Hilltop Parkqxu")
  expect desk.press("\x1b") == screen_after("") and not desk.session.has_quit()
}

test "a form that's handed in untouched changes nothing" {
  expect screen_after("xs\x13u") == screen_after("")
}

test "a new date recalculates the lanes, and warns about what moves" {
  screen = screen_after("s\x1b[B\x1b[B\x1b[B\x1b[B\x152027-03-13\x13")
  expect screen.contains("Sat 13 Mar 2027") and screen.contains("18:15 ✗*Albireo")
  expect screen.contains("enter their coordinates for the new date: Saturn")
}

test "a new telescope gets an empty lane" {
  var desk = Desk(none)
  expect desk.press(site_keys).contains("Press n to add a telescope.")
  screen = desk.press("nDob\rAnn\rall 10\r\r")
  expect screen.contains("Dob · Ann") and screen.contains("a adds an object")
}

test "a telescope needs a name of its own and a skyline" {
  expect screen_after("nREFRACTOR\r\rall 0\r\r").contains("There's already one named REFRACTOR.")
  expect screen_after("nBinoculars\r\r\r\r").contains("Skyline is needed.")
  expect screen_after("nBinoculars\r\rall 5, oaks 35\r\r").contains(`"oaks 35" isn't NAME FROM-TO`)
}

test "an obstacle's bearings aren't taken as part of the next one's name" {
  expect screen_after("nBinoculars\r\roaks 60-120; 200-220 35\r\r")
    .contains(`"oaks 60-120;" has bearings in its name.`)
}

test "a skyline with a digit or a semicolon in a name is refused, and the plan stays as it was" {
  (name, rest) = each(
    ("oaks ENE-SSE 35; library", "250-300 20"),
    ("oaks east 35 library", "250-300 20"),
    ("oaks east-southeast 35 library", "250-300 20"),
    ("oaks ENE-SSE; library", "250-300 20"),
    ("building 2", "60-130 35"),
  )

  var desk = Desk()
  screen = desk.press("t\r\r\x15{name} {rest}\x13")
  expect desk.plan() == hilltop()
  expect screen.contains("\"{name}\" has a digit or a semicolon in its name")
}

test "a skyline whose names are only words is accepted" {
  (typed, verdict) = each(
    ("oaks 68-158 35, library 250-300 20", "behind the oaks at 18:40"),
    ("building two 60-130 35", "behind the building two at 18:40"),
    ("gym roof NW-NE 25", "✓ Approved"),
  )

  expect screen_after("jt\r\r\x15{typed}\x13").contains(verdict)
}

test "changing a skyline keeps the lane, and judges it again" {
  screen = screen_after("t\r\r, tower S-SW 60\r\r")
  expect screen.contains("18:15 ✗ Saturn") and screen.contains("behind the tower at 18:15")
}

test "removing a telescope ends its clashes, and can be undone" {
  screen = screen_after("X")
  expect screen.contains("Removed 10-inch Dob") and not screen.contains("clashing")
  expect screen_after("XXXXuuu") == screen_after("")
}

test "the list of objects says when this telescope can see each" {
  screen = screen_after("a")
  expect screen.contains("Add to 10-inch Dob at 18:40")
  expect screen.lines().any(line => line.contains("Orion Nebula") and line.contains("19:35-20:45"))
  expect screen.lines().any(line => line.contains("Albireo") and line.contains("never"))
}

test "an object is entered, and then added after the cursor" {
  screen = screen_after("anCapella\rst\r5 16 41\r+45 59 53\r\r\r")
  expect screen.contains("18:40 ✓ Capella") and screen.contains("Capella · star · 18:40-19:05")
}

test "an object's mistakes are pointed out" {
  expect screen_after("anm15\x13").contains("There's already one named m15.")
  expect screen_after("anM1\rg\x13").contains(`Kind can't be "g".`)
  expect screen_after("anM1\rneb\r25 00\x13").contains(`Right ascension can't be "25 00".`)
}

test "the forms refuse degrees and minutes that are run together" {
  (to_field, typed) =
    each(("ae\r\r\r", "-0045"), ("ae\r\r\r", "+0003.5"), ("ae\r\r", "0005h"), ("s\r\r", "0005 W"))

  var desk = Desk()
  expect desk.press("{to_field}\x15{typed}\x13").contains("can't be \"{typed}\".")
  expect desk.plan() == hilltop()
}

test "changing an object changes it in every lane" {
  screen = screen_after("ae\x15Sirius\r\r\x156 45 09\r\x15-16 43\x13\x1b")
  expect screen.contains("18:15 ✗ Sirius") and screen.count("✗ Sirius") == 2
  expect not screen.contains("Saturn")
}

test "a right ascension from an almanac puts the Orion Nebula behind the oaks, typed or in a file" {
  var desk = Desk()
  screen = desk.press("jJa{"j".repeat(8)}e\r\r\x155h.588\x13q")
  expect screen.contains("NOT APPROVED: it's behind the oaks at 19:05")

  saved = desk.plan().to_json()
  expect saved.contains(`"right_ascension": "05h35m17s"`)

  card = pocket.printout(Schedule.of(desk.plan()))
  expect card.contains("""
    19:05 Orion Nebula        SE 123° 26° up
          NOT APPROVED: it's behind the oaks
          at 19:05
    """)
  expect pocket.printout(Schedule.of(Plan.from_json(saved.replace("05h35m17s", "5h.588")))) == card
}

test "an object can be removed only once no lane has it" {
  expect screen_after("ax").contains("Saturn is still in the lane for 10-inch Dob.")
  expect not screen_after("xlljxaxj").contains("Saturn")
}

test "o orders the lane, and says if that isn't enough" {
  screen = screen_after("o")
  expect screen.contains("16/16 approved") and screen.contains("Reordered.")
  expect screen_after("oo").contains("No better order was found.")
  expect screen_after("lHo").contains("Still not approved: 1.")
}

test "O orders every lane, as one step to undo" {
  screen = screen_after("O")
  expect screen.contains("16/16 approved") and not screen.contains("clashing")
  expect screen_after("lJJOu") == screen_after("lJJ")
}

test "any telescope's or object's form that's handed in untouched changes nothing" {
  for lane in 0..3 { expect plan_after("l".repeat(lane) + "t\x13") == hilltop() }
  for index in 0..12 {
    expect plan_after("a" + "j".repeat(index) + "e\x13") == hilltop()
  }
}

test "a note that's pasted on two lines is printed as it reads" {
  plan = plan_after("ae\r\r\r\r\x15\x1b[200~Use the 9 mm.\rLook for Titan.\x1b[201~\x13")
  expect cards.printout(Schedule.of(plan)).contains("Use the 9 mm. Look for Titan.\n")
}

test "in any field of free text, any line break or tab counts as a space" {
  to_field = each("s", "t", "t\r", "ae", "ae\r\r\r\r")
  gap = each("\r", "\n", "\r\n", "\t")
  expect plan_after("{to_field}\x15\x1b[200~One{gap}Two\x1b[201~\x13")
    == plan_after("{to_field}\x15One Two\x13")
}

test "t changes only the selected telescope" {
  var wanted = hilltop()
  wanted.set_telescope(2, Telescope { ..wanted.telescopes[2], volunteer: "Ann" })
  expect plan_after("llt\r\x15Ann\x13") == wanted
}

test "o orders only the selected lane" {
  ordered = plan_after("lo").telescopes
  expect ordered[1] != hilltop().telescopes[1]
  expect ordered[0] == hilltop().telescopes[0] and ordered[2] == hilltop().telescopes[2]
}

test "only a new date brings the reminder, which covers the Moon and comets too" {
  expect not screen_after("s Two\x13").contains("These move")

  kind = each("moon", "comet")
  screen = screen_after("aje\r\x15{kind}\x13qs\r\r\r\r\x152027-03-13\x13")
  expect screen.contains("for the new date: Saturn, Albireo")
}

const victoria_keys = "Beacon Hill\r48.44 N\r123.29 W\rVictoria\r2027-01-09\r19:00\r21:00\r"

test "Australia's Victoria is refused for Canada's, where the Orion Nebula is behind the firs" {
  var desk = Desk(none)
  screen = desk.press(victoria_keys)
  expect desk.app.planner is none
  expect screen.contains("Australia/Victoria") and screen.contains("check the longitude too")
  expect screen.contains("Time zone       Victoria") and screen.contains("123.29 W")

  _ = desk.press("\x15America/Vancouver\x13nDob\r\rall 10, firs 60-150 35\r\r")
  expect desk.press("anOrion Nebula\rneb\r5 35 17\r-5 23 28\r\r\r")
    .contains("NOT APPROVED: it's behind the firs at 19:00")
}

// Whether the clocks at the opening are within four hours of the time that the longitude gives, on
// that day or a day either side. It's worked out from what the clocks show, in 15ths of a second.
fn is_near_sun_time(site: Site) -> Bool {
  opening = Night.at(site).moment(0)
  clocks = tzdata.load(site.time_zone) else panic("not a zone")
  shown = clocks.to_local(opening).time
  by_clocks = 15 * (3600 * shown.hour + 60 * shown.minute + shown.second)
  by_sun = 15 * (opening - Moment.epoch()).seconds().floor_mod(86_400) + site.longitude.arcseconds
  [-24, 0, 24].any(hours => (by_clocks - by_sun + 15 * 3600 * hours).abs() <= 15 * 3600 * 4)
}

// The site is tried in the form and in a file. If its zone fits, nothing may say otherwise.
fn expect_told_unless(fits: Bool, site: Site) {
  var desk = Desk()
  desk.app.form = Form.for_site(site)
  expect (desk.app.submit_form() is none) == fits

  var plan = hilltop()
  plan.set_site(site)
  desk.app = App.new(plan)
  screens = ["", "c", "l", "l"].map(keys => desk.press(keys))
  pages = cards.printout(Schedule.of(plan)).split('\x0c').map(page => copy page)
  for shown in screens + pages {
    head = shown.lines().first_items(4).join("\n")
    expect head.contains("CHECK THE TIME ZONE: {site.time_zone} ") == not fits
    expect shown.count("CHECK THE TIME ZONE") == if fits { 0 } else { 1 }
  }
}

test "wherever a zone is far from the site, the form refuses it, and the board and each card say so" (
  zone: u16,
  degrees: u16,
  date: PartyDate,
  opens: ClockTime,
) {
  names = tzdata.names()
  site = Site {
    ..hilltop().site,
    longitude: Longitude { arcseconds: (Int(degrees) * 37 % 361 - 180) * 3600 },
    time_zone: ZoneName.of(names[Int(zone) * 41 % names.size]) else panic("not a zone"),
    date,
    opens,
  }

  expect_told_unless(site.time_zone is "UTC" | "Etc/UTC" or is_near_sun_time(site), site)
}

test "a zone fits up to exactly four hours away, at the opening, and across the date line" {
  (zone, longitude, date, opens, fits) = each(
    ("America/Denver", "45 W", "2027-01-09", "18:15", true),
    ("America/Denver", "44.99 W", "2027-01-09", "18:15", false),
    ("America/Denver", "165 W", "2027-01-09", "18:15", true),
    ("America/Denver", "165 00 01 W", "2027-01-09", "18:15", false),
    ("America/Denver", "44.99 W", "2027-07-09", "18:15", true),
    ("America/Denver", "44.99 W", "2027-03-14", "01:59", false),
    ("America/Denver", "44.99 W", "2027-03-14", "03:00", true),
    ("Asia/Shanghai", "75.99 E", "2027-01-09", "18:15", true),
    ("Pacific/Kiritimati", "157.4 W", "2027-01-09", "18:15", true),
    ("Pacific/Pago_Pago", "179 E", "2027-01-09", "18:15", true),
    ("UTC", "105.27 E", "2027-01-09", "18:15", true),
    ("Etc/UTC", "180 W", "2027-01-09", "18:15", true),
    ("Europe/London", "105.27 E", "2027-01-09", "18:15", false),
  )

  expect_told_unless(fits, Site {
    ..hilltop().site,
    longitude: Longitude.read(longitude) else panic("not a longitude"),
    time_zone: ZoneName.of(zone) else panic("not a zone"),
    date: PartyDate.of(Date.parse(date) else panic("not a date")) else panic("too far off"),
    opens: ClockTime.read(opens) else panic("not a time"),
  })
}

test "a longitude on the wrong side is refused, unless the zone becomes UTC too" {
  var desk = Desk()
  expect desk.press("s\r\r\x15105.27 E\x13").contains("America/Denver is more than 4 hours from")
  expect desk.app.planner?.plan() == hilltop()

  screen = desk.press("\x15UTC\x13")
  expect screen.contains("18:15-20:45 UTC") and not screen.contains("CHECK THE TIME ZONE")
}

fn with_far_zone() -> Plan { hilltop_with("America/Denver", "Etc/GMT-7") }

test "the warning about a file's zone goes when it's mended, and comes back with an undo" {
  var desk = Desk(with_far_zone())
  expect desk.press("").contains("CHECK THE TIME ZONE: Etc/GMT-7")
  expect desk.press("s\r\r\r\x15Denver\x13") == screen_after("")
  expect desk.press("u").contains("CHECK THE TIME ZONE: Etc/GMT-7")
}

test "the warning about a zone is whole on a small screen, and stays as a card scrolls" {
  var desk = Desk(with_far_zone(), (each(30, 80), each(8, 24)))
  screen = desk.press(each("", "jjjjj", "XXX", "c", "c\x1b[F"))
  expect screen.replace("│", " ")
    .words()
    .list()
    .join(" ")
    .contains("CHECK THE TIME ZONE: Etc/GMT-7")
}

test "a search leaves a pinned slot where it's hidden, and mends what it can around it" {
  screen = screen_after("jp{each("o", "O", "P")}")
  expect screen.contains("\n@18:40 ✗ Orion Nebula") and screen.contains("\n 18:15 ✓ M15")
  expect screen.contains("15/16 approved") and not screen.contains("clashing")
}

test "a telescope avoids the kinds that are typed, in any case, and an unknown one is refused" {
  expect screen_after("lt\r\r\rcomet, nebulas\r").contains(`"nebulas" isn't a kind of object.`)

  typed = "lt\r\r\r{each("Nebula, comet", " NEBULA ,com,")}\r"
  expect plan_after(typed).telescopes.map(each => each.avoids) == [none, [:nebula, :comet], none]
  expect screen_after("{typed}t").contains("Avoids          nebula, comet")
  expect plan_after("{typed}t\x13") == plan_after(typed)
  expect plan_after("{typed}t\r\r\r\x15\r") == hilltop()
}

test "what a telescope avoids brings no warning, and can still be put there by hand" {
  expect screen_after("lt\r\r\rnebula, galaxy\rhjL") == screen_after("jL")
}

// The Dob's and the refractor's Orion Nebula clash, and the Dob has two clusters in a row.
fn night_with_a_clash(refractor: Str = "Almach:45, Orion Nebula:30") -> Plan {
  var plan = short_night([
    "Pleiades:30, M37:30, Orion Nebula:30",
    "Andromeda:30, Orion Nebula:15",
    refractor,
  ])

  plan.set_site(Site { ..hilltop().site, opens: ClockTime { hour: 19, minute: 15 } })
  plan
}

test "o doesn't make another lane's slot clash in order to gain variety" {
  var desk = Desk(night_with_a_clash())
  expect desk.press("").contains("7/7 approved 2 clashing")
  expect desk.press("o").contains("No better order was found.")
  expect desk.plan() == night_with_a_clash()
}

test "o on the lane that can end a clash does, and so does O" {
  var desk = Desk(night_with_a_clash())
  keys = each("llo", "O")
  screen = desk.press(keys)
  expect screen.contains("7/7 approved") and not screen.contains("clashing")
  if keys == "llo" {
    expect desk.plan() == night_with_a_clash("Orion Nebula:30, Almach:45")
  }
}

test "P trades objects between telescopes and says so, as one step that the selection follows" {
  var desk = Desk(short_night())
  first = desk.press("")
  expect desk.press("O").contains("2/4 approved") and desk.plan() == short_night()

  screen = desk.press("P")
  wanted = short_night(["Saturn, Andromeda", "Orion Nebula, Pleiades"])
  expect screen.contains("2 slots changed telescope. Approvals went from 2 to 4.")
  expect screen.contains("Orion Nebula · nebula · 19:00-19:15") and desk.plan() == wanted
  expect desk.press("P").contains("No better arrangement was found.")
  expect desk.press("u") == first
  expect desk.press("r").contains("Orion Nebula · nebula") and desk.plan() == wanted
}

test "P can approve every slot on three telescopes" {
  var desk = Desk(short_night(["Orion Nebula, Andromeda", "Saturn, Pleiades", "M81, Almach"]))
  expect desk.press("").contains("3/6 approved")
  expect desk.press("P").contains("3 slots changed telescope. Approvals went from 3 to 6.")
}

test "P works around a pin until it's taken out" {
  var desk = Desk(short_night())
  screen = desk.press("pP")
  expect screen.contains("3/4 approved") and screen.contains("\n@19:00 ✗ Orion Nebula")
  expect screen.contains("\n 19:15 ✓ Saturn")

  _ = desk.press("upP")
  expect desk.plan() == short_night(["Saturn, Andromeda", "Orion Nebula, Pleiades"])
}

test "P moves no slot between telescopes if ordering is enough" {
  screen = screen_after("P")
  expect screen.contains("0 slots changed telescope. Approvals went from 14 to 16.")
  expect screen.contains("16/16 approved") and not screen.contains("clashing")
}

test "after P, the selection is on its own slot and not one like it, or still in its own lane" {
  (lanes, keys, lane, row) = each(
    // The first break keeps its start, so the second goes ahead of it.
    (["Orion Nebula:10, -:10, -:10", "Andromeda"], "j", 0, 1),
    (["Orion Nebula:10, -:10, -:10", "Andromeda"], "jj", 0, 0),
    (["Orion Nebula, Andromeda", ""], "l", 1, 0),
  )

  var desk = Desk(short_night(lanes))
  expect desk.press("{keys}P").contains("1 slot changed telescope.")
  expect desk.app.planner?.cursor == Place { lane, row }
}

// Reads the Slots column, which comes after the kind and the two coordinates.
fn slots_listed(screen: Str, name: Str) -> Int? {
  rows = screen.replace("│", " ").lines().map(line => line.words().map(word => copy word))
  (try rows.first_where(row => row.first() == name))[4].to_int()
}

test "the list of objects counts each one's slots" {
  screen = screen_after("a")
  expect slots_listed(screen, "Saturn") == 2 and slots_listed(screen, "M15") == 1
}

test "removing an object, and the edits before it, can be undone and redone from the list" {
  var desk = Desk()
  screen = desk.press("jjjjjxajjjjx")
  expect screen.contains("Removed M15. Press u to undo.") and slots_listed(screen, "M15") is none
  expect slots_listed(desk.press("u"), "M15") == 0
  expect slots_listed(desk.press("u"), "M15") == 1
  expect not desk.press("rr").contains("M15")
}

test "with no telescope, o and O do nothing and P finds nothing" {
  var desk = Desk()
  empty = desk.press("XXXj")
  expect desk.press("o") == empty and desk.press("O") == empty
  expect desk.press("P").contains("No better arrangement was found.")
  expect desk.press("uuu") == screen_after("")
}

test "O and P each give the sample this very arrangement" {
  var wanted = hilltop()
  wanted.reorder(0, [0, 5, 3, 2, 4, 1])  // Saturn, M15, Pleiades, Andromeda, M37, Orion Nebula
  wanted.reorder(2, [4, 1, 2, 3, 0])     // Almach and the Orion Nebula are swapped.
  expect plan_after(each("O", "P")) == wanted
}

test "o doesn't count the hidden slots of other lanes" {
  expect screen_after("jpllo").lines().last()?.trim() == "No better order was found."
}

test "a gap of one degree between obstacles is open sky, and Polaris can sit in it" {
  (oaks, ending) = each(
    ("270-359", "N 0° 41° up 23:00 pack up"),
    ("270-360", "N 0° 41° up NOT APPROVED: it's behind the oaks at 22:00 23:00 pack up"),
  )

  var desk = Desk()
  _ = desk.press("s\r\r\r\r\r\x1522:00\r\x1523:00\r")
  _ = desk.press("t\r\r\x15oaks {oaks} 50, pines 0-90 50\x13xxxxxx")
  _ = desk.press("anPolaris\rstar\r2 31 49\r+89 15 51\x13\r+++++++++")
  card = pocket.printout(Schedule.of(desk.plan())).cut('\x0c').0
  expect card.words().list().join(" ").ends_with("22:00 Polaris {ending}")
}

test "an empty skyline in a file hides nothing above the horizon, and the form asks for one" {
  var desk = Desk(hilltop_with("all 10, oaks 60-130 35, library 250-300 20", ""))
  expect desk.press("").contains("16/16 approved")
  expect desk.press("t\x13").contains("Skyline is needed.")
}
