# Star Party Lineup

Plans what each of a club's telescopes shows on a public night. Each telescope has its own skyline and a lane of objects. Move an object, and its time and height are worked out again, with a warning if it will be behind the trees or will have set. Each volunteer gets a timed card.

     Hilltop Park · Sat 9 Jan 2027, 18:15-20:45 MST       14/16 approved 2 clashing
     10-inch Dob · Maya         8-inch SCT · Tomás         Refractor · Priya
     18:15 ✓ Saturn        49°  18:15 ✓ Albireo       18°  18:15 ✓ Almach        83°
     18:40 ✗ Orion Nebula  22°  18:30 ✓ Pleiades      60°  18:45 ✓ Saturn        47°
     19:05 ✓!Andromeda     72°  19:00 ✓!Andromeda     73°  19:15 ✓ Double Clust… 73°

    60°
                    ▃▃▃▃▃▃▃▃▃▃▃▃▃▃▃····
    30°             ████████████✗✗█                         ▃▃▃▃▃▃▃▃▃▃▃
        ▆▆▆▆▆▆▆▆▆▆▆▆█████oaks██████▆▆▆▆▆▆▆▆▆▆▆▆▆▆▆▆▆▆▆▆▆▆▆▆▆██library██▆▆▆▆▆▆▆▆▆▆▆▆
        N────────NE───────E─────────SE───────S────────SW────────W────────NW────────
     Orion Nebula · nebula · 18:40-19:05 (25 min)
     SE 118°, 22° up → SE 123°, 26° up · in view here: 19:35-20:45
     ✗ NOT APPROVED: it's behind the oaks at 18:40

## Running it

    stet build -o tmp/lineup
    cp examples/hilltop.json tmp/party.json
    tmp/lineup tmp/party.json            # press O to mend this sample's faults
    tmp/lineup tmp/party.json --cards    # prints the cards, a page each

Name a file that doesn't exist to start a new plan. Changes are saved as you make them.

| Keys | What they do |
|-|-|
| arrows, or `h` `j` `k` `l` | Select a slot |
| Shift-arrows, or `H` `J` `K` `L` | Move it within its lane, or to another |
| `+` `-`, and `.` `,` | Make it 5 minutes, or 1, longer or shorter |
| `a`, `b`, `x` | Enter objects and add one, add a break, remove the slot |
| `o`, `O` | Search for a better order for this lane, or for each |
| `n`, `t`, `X` | Add, change or remove a telescope |
| `s` | Change the site, the date or the hours |
| `c`, `?` | See the cards, or the keys and marks |
| `u`, `r`, `q` | Undo, redo, quit |

A skyline is a list of obstacles, as in `all 10, oaks 60-120 35, gym roof NW-NE 25`. Each has an optional name, the bearings that it covers going clockwise from true north, and its height in whole degrees. An object's coordinates are for J2000, as in `5 35 17` and `-5 23 28`. Enter the Moon's and the planets' for that night.

## What's proved
- An object is approved exactly when its computed position is above the horizon, and above or beside each of that telescope's obstacles, at every minute of its slot.
- Slots in one lane never overlap. They run back to back from the opening, each for its own length.
- If two telescopes show the same coordinates in the same minute, both slots are flagged. Matching one object across slightly different coordinates is only tested.
- A schedule's times, approvals and clashes are always those of the plan that it holds.
- Moving a slot or ordering a lane never loses, repeats or resizes a slot.

## What's only tested
- The positions themselves. They match worked examples from Meeus's *Astronomical Algorithms*, and the cards match a separate calculation at three sites.
- Reading coordinates and skylines, local times, and the warnings about twilight, lateness and variety.
- The screen, its keys, undo, and the words on the cards.
- How good an order is. On short lanes it's compared with trying every order. On a long one the search may miss the best.
- Saving, including kills, power cuts, a full disk and two copies that have one file open.
