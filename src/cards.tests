import ./samples { hilltop, schedule_with }

fn pages(schedule: Schedule) -> List<Text> {
  printout(schedule).split('\x0c').map(page => copy page)
}

// The positions were worked out separately, by rotating each object's direction with matrices.
test "a card says when, where to point and what comes next" {
  expect pages(Schedule.of(hilltop()))[1].starts_with("""
    8-inch SCT · Tomás
    Hilltop Park · Sat 9 Jan 2027, 18:15-20:45 MST
    Bearings are clockwise from true north. A fist at arm's length is about 10°.

    18:15-18:30  Albireo (double)
                 Point W 292°, 18° up. By 18:30: NW 294°, 15° up.
                 RA 19h30m43s, Dec +27°57'35"
                 Ask visitors what two colors they see.
                 Next: Pleiades at 18:30, E 112°, 60° up.

    18:30-19:00  Pleiades (cluster)
                 Point E 112°, 60° up. By 19:00: SE 122°, 65° up.
    """)
}

test "a card has its breaks, and says when to pack up" {
  page = pages(Schedule.of(hilltop()))[1]
  expect page.contains("Next: a break at 19:30.\n\n19:30-19:45  Break\n")
  expect page.ends_with("Next: pack up.\n\n")
}

test "each warning is printed under its slot, and a clash on both cards" {
  printed = pages(Schedule.of(hilltop()))
  expect printed.size == 3
  expect printed[0].contains(
    "Nebula (nebula)\n             NOT APPROVED: it's behind the oaks at 18:40\n"
  )
  expect printed[0].contains("Andromeda (galaxy)\n             CLASH: also showing on 8-inch SCT\n")
  expect printed[1].contains(
    "Andromeda (galaxy)\n             CLASH: also showing on 10-inch Dob\n"
  )
}

test "a volunteer is never told to point up at something that has set" {
  expect pointing(Position { bearing: 27_000, height: -1230 }) == "W 270°, 12° below the horizon"
}

test "a name can't send commands to the terminal or the printer" {
  printed = pages(schedule_with("Maya", `Ma\u001b[2J\fya`))
  expect printed.size == 3 and not printed[0].contains("\x1b")
}
