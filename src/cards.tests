import ./plan { Place }
import ./samples { all_wrong, hilltop, hilltop_with, pages }

// The positions were worked out separately, by rotating each object's direction with matrices.
test "a card says when, where to point and what comes next" {
  expect pages(printout, hilltop())[1].starts_with("""
    8-inch SCT · Tomás
    Hilltop Park · Sat 9 Jan 2027, 18:15-20:45 MST
    Bearings are clockwise from true north. A fist at arm's length is about 10°.

    18:15-18:30  Albireo (double)
                 Point W 292°, 18° up. By 18:30: NW 294°, 15° up.
                 RA 19h30m43s, Dec +27°57'35"
                 Ask visitors what two colors they see.
                 Next: Pleiades at 18:30, E 112°, 60° up.

    18:30-19:00  Pleiades (cluster)
                 Point E 112°, 60° up. By 19:00: SE 122°, 65° up.
    """)
}

test "a card has its breaks, and says when to pack up" {
  page = pages(printout, hilltop())[1]
  expect page.contains("Next: a break at 19:30.\n\n19:30-19:45  Break\n")
  expect page.ends_with("Next: pack up.\n\n")
}

test "each warning is printed under its slot, and a clash on both cards" {
  printed = pages(printout, hilltop())
  expect printed.size == 3
  expect printed[0].contains(
    "Nebula (nebula)\n             NOT APPROVED: it's behind the oaks at 18:40\n"
  )
  expect printed[0].contains("Andromeda (galaxy)\n             CLASH: also showing on 8-inch SCT\n")
  expect printed[1].contains(
    "Andromeda (galaxy)\n             CLASH: also showing on 10-inch Dob\n"
  )
}

test "a slot with everything wrong has all five warnings on its card, and still says where to point" {
  expect pages(printout, all_wrong())[3].ends_with("""
    16:10-16:20  M81 (galaxy)
                 NOT APPROVED: it's behind the oaks at 16:10
                 CLASH: also showing on Ash and Birch and Cedar
                 Too bright: it needs a darker sky
                 Runs late: the party closes at 16:10
                 No variety: it's the same kind of object as the last one
                 Point N 8°, 20° up. By 16:20: N 9°, 20° up.
                 RA 09h55m33s, Dec +69°03'55"
                 M82 is in the same low-power field.
                 Next: pack up.


    """)
}

test "a long warning is printed whole" {
  name = "Very ".repeat(100) + "Large"
  expect pages(printout, hilltop_with("8-inch SCT", name))[0]
    .contains("CLASH: also showing on {name}\n")
}

test "a telescope with no volunteer and an empty lane still gets a card" {
  var sample = all_wrong()
  for _ in 0..2 { sample.remove_slot(Place { lane: 1, row: 0 }) }
  printed_card = pages(printout, sample)[1]
  expect printed_card.starts_with("Birch\n") and printed_card.contains("Nothing is lined up yet.")
}

test "a volunteer is never told to point up at something that has set" {
  expect pointing(Position { bearing: 27_000, height: -1230 }) == "W 270°, 12° below the horizon"
}

test "a name can't send commands to the terminal or the printer" {
  printed = pages(printout, hilltop_with("Maya", `Ma\u001b[2J\fya`))
  expect printed.size == 3 and not printed[0].contains("\x1b")
}
