import random
import time
import tzdata
import ./cards
import ./objects { SkyObject }
import ./plan { Place, Plan }
import ./samples { all_wrong, pages, random_night, short_night }
import ./site { ClockTime, Site }

// Runs of spaces count as one.
fn squeezed(page: Str) -> List<Text> { page.lines().map(line => line.words().list().join(" ")) }

fn fits(page: Str) -> Bool { page.lines().all(line => unicode.display_width(line) <= 40) }

fn two_lanes() -> Plan { short_night(["Saturn, Andromeda", "Orion Nebula, Pleiades"]) }

fn with_names(take plan: Plan, lane: Size, name: Str, volunteer: Str) -> Plan {
  plan.set_telescope(lane, Telescope { ..plan.telescopes[lane], name, volunteer })
  plan
}

fn with_andromeda_as(take plan: Plan, name: Str) -> Plan {
  plan.set_object(5, SkyObject { ..plan.objects[5], name })
  plan
}

test "a pocket card has a line for each slot, and says when to pack up" {
  expect printout(Schedule.of(two_lanes())) == """
    10-inch Dob · Maya
    Sat 9 Jan 2027, 19:00-19:30 MST
    19:00 Saturn              SW 217° 45° up
    19:15 Andromeda            W 283° 70° up
    19:30 pack up
    \x0c8-inch SCT · Tomás
    Sat 9 Jan 2027, 19:00-19:30 MST
    19:00 Orion Nebula        SE 122° 25° up
    19:15 Pleiades            SE 128° 67° up
    19:30 pack up

    """
}

test "a break has a line, and an empty lane with no volunteer still gets a card" {
  plan = with_names(short_night(["Saturn:10, -:5, Andromeda:10", ""]), 1, "8-inch SCT", "")
  printed = pages(printout, plan)
  expect squeezed(printed[0])[2..] == [
    "19:00 Saturn SW 217° 45° up",
    "19:10 break",
    "19:15 Andromeda W 283° 70° up",
    "19:25 pack up",
  ]
  expect printed[1] == "8-inch SCT\nSat 9 Jan 2027, 19:00-19:30 MST\nNothing is lined up yet.\n"
}

test "a lane runs past midnight, and a lone card has no form feed" {
  var plan = short_night(["Pleiades, M81"])
  (opens, closes) = (ClockTime { hour: 23, minute: 45 }, ClockTime { hour: 0, minute: 15 })
  plan.set_site(Site { ..plan.site, opens, closes })
  expect pages(printout, plan).map(page => squeezed(page)) == [
    [
      "10-inch Dob · Maya",
      "Sat 9 Jan 2027, 23:45-00:15 MST",
      "23:45 Pleiades W 264° 47° up",
      "00:00 M81 NE 23° 54° up",
      "00:15 pack up",
    ],
  ]
}

test "a name is cut short only if it doesn't fit" {
  (name, shown) = each(
    ("The Great Andromeda Galaxy and its two companions", "The Great Andromeda…"),
    ("The Andromeda Galaxy", "The Andromeda Galaxy"),
    ("The Andromeda Galaxy!", "The Andromeda Galax…"),
  )
  expect pages(printout, with_andromeda_as(two_lanes(), name))[0].lines()[3]
    == "19:15 {shown} W 283° 70° up"
}

test "a wide character counts as two columns" {
  stars = "星".repeat(30)
  page = pages(printout, with_names(with_andromeda_as(two_lanes(), stars), 0, stars, "Maya"))[0]
  expect fits(page) and page.lines()[0] == "{"星".repeat(16)}… · Maya"
  expect page.lines()[3] == "19:15 {"星".repeat(9)}…  W 283° 70° up"
}

test "a telescope and its volunteer share the first line" {
  (name, volunteer, shown) = each(
    ("T".repeat(40), "", "T".repeat(40)),
    ("T".repeat(41), "", "T".repeat(39) + "…"),
    ("T".repeat(33), "Maya", "T".repeat(33) + " · Maya"),
    ("T".repeat(34), "Maya", "T".repeat(32) + "… · Maya"),
    ("T".repeat(3), "Maya".repeat(9), "TTT · {"Maya".repeat(8)}M…"),
    ("T".repeat(50), "Maya".repeat(9), "{"T".repeat(17)}… · {"Maya".repeat(4)}Ma…"),
  )
  expect pages(printout, with_names(two_lanes(), 0, name, volunteer))[0].lines()[0] == shown
}

test "a volunteer is never told to point up at something that has set" {
  expect direction(Position { bearing: 27_000, height: -1230 }) == "W 270° 12° below"
}

test "a name can't add a line or a page, or send commands to the terminal" {
  name = "A\x1b[2J\x0c\n\tB".repeat(9)
  printed = pages(printout, with_names(with_andromeda_as(two_lanes(), name), 0, name, name))
  expect printed.size == 2 and printed[0].lines().size == 5
  expect fits(printed[0]) and not printed[0].contains("\x1b")
}

test "a pin isn't on a pocket card" {
  var pinned = two_lanes()
  pinned.toggle_pin(Place { lane: 0, row: 0 })
  expect pages(printout, pinned) == pages(printout, two_lanes())
}

test "a slot's warnings are under its line, in the full card's words" {
  expect pages(printout, all_wrong())[3].ends_with("""
    16:10 M81                    N 8° 20° up
          NOT APPROVED: it's behind the oaks
          at 16:10
          CLASH: also showing on Ash and
          Birch and Cedar
          Too bright: it needs a darker sky
          Runs late: the party closes at
          16:10
          No variety: it's the same kind of
          object as the last one
    16:20 pack up

    """)
}

test "a name that's wider than the card is whole in a warning" {
  plan = with_names(short_night(["Andromeda", "Andromeda"]), 1, "星".repeat(30), "")
  expect squeezed(pages(printout, plan)[0])[3..]
    == ["CLASH: also showing on", "星".repeat(17), "星".repeat(13), "19:15 pack up"]
}

test "a zone that doesn't fit is under the date on every card, even an empty one" {
  var plan = short_night(["Saturn", ""])
  plan.set_site(Site { ..plan.site, time_zone: "Etc/GMT-7" })
  expect pages(printout, plan)[each(0, 1)].lines()[2..4]
    == ["CHECK THE TIME ZONE: Etc/GMT-7 doesn't", "fit the longitude"]
}

// Reads a full card's slots as the words that its pocket card should have after the date.
fn shortened(full_card: Str) -> Text {
  var wanted = List<Text>(), end = ""
  for paragraph in full_card.split_text("\n\n").list()[1..] {
    [heading, ..] = paragraph.lines() else continue
    if heading.contains("Nothing is lined up yet.") { return copy heading.trim() }

    details = paragraph.lines()[1..].map(line => copy line.trim())
    wanted.push(heading[..5])
    wanted.push(heading[13..].cut_text(" (").0.replace("Break", "break"))
    if details.first_where(line => line.starts_with("Point ")) is some(line) {
      words = line.cut('.').0.replace(",", "")
      wanted.push(words.words().list()[1..5].join(" "))
    }

    wanted.extend(details.filter(line => warnings.Concern.all.any(c => line.starts_with(c.title))))
    end = heading[6..11]
  }

  "{wanted.join(" ")} {end} pack up"
}

test "a pocket card has the full card's slots, starts, directions and warnings" (seed: Int) {
  var rng = random.new(seed)
  plan = random_night(1 + rng.below(4), rng.below(30), edit rng)
  expect pages(printout, plan).all(page => fits(page))
  expect pages(printout, plan).map(page => squeezed(page)[2..].join(" "))
    == pages(cards.printout, plan).map(page => shortened(page))
}

// Text whose width is easy to get wrong.
table Scrap | text: Str {
  letter    | "a"
  space     | " "
  wide      | "星"
  accent    | "\u{301}"
  heart     | "\u{2764}"
  as_emoji  | "\u{fe0f}"
  woman     | "\u{1f469}"
  joiner    | "\u{200d}"
  half_flag | "\u{1f1f3}"
  jamo      | "\u{1100}"
  tab       | "\t"
  form_feed | "\x0c"
}

type Repeats = Int where 1 <= it <= 45

test "no line is wider than 40 columns, whatever the names" (
  runs: List<(Scrap, Repeats)>,
  volunteer: Text,
) {
  name = runs.map(((scrap, count)) => scrap.text.repeat(count)).join("") + "x"
  plan = with_names(with_andromeda_as(all_wrong(), name), 0, name, volunteer)
  printed = pages(printout, with_names(plan, 1, "Birch", name))
  expect printed.size == 4 and printed.all(page => fits(page))
  expect printed.all(page => page.contains("\n16:00 ") and page.contains(" E 78° 73° up\n"))
}

test "a single character that's wider than the card doesn't widen it" {
  expect pages(printout, with_names(all_wrong(), 0, "\u{1100}".repeat(30), ""))
    .all(page => fits(page))
}

test "the date and the zone's warning fit, in every zone" {
  var plan = short_night(["Saturn"])
  date =
    each(time.Date { year: 1900, month: 9, day: 26 }, time.Date { year: 2027, month: 9, day: 29 })
  for time_zone in tzdata.names() {
    plan.set_site(Site { ..plan.site, time_zone, date })
    expect fits(pages(printout, plan)[0])
  }
}
