# Star Party Lineup

Star Party Lineup is a terminal program for the organizer of an astronomy club's public night. It plans what each telescope shows and when, and prints a timed card for each volunteer that says where to point.

Each telescope has a *skyline*, which is the trees and roofs around it, and a *lane* of *slots*, which each show one object or are a break. When you move a slot, the program works out its time and height again. It approves the slot only if the object clears that skyline throughout. It also warns you if two telescopes show one object at once, if the sky is too bright, if a slot runs past closing, or if two objects in a row are of the same kind.

     Hilltop Park · Sat 9 Jan 2027, 18:15-20:45 MST       14/16 approved 2 clashing
     10-inch Dob · Maya         8-inch SCT · Tomás         Refractor · Priya
     18:15 ✓ Saturn        49°  18:15 ✓ Albireo       18°  18:15 ✓ Almach        83°
     18:40 ✗ Orion Nebula  22°  18:30 ✓ Pleiades      60°  18:45 ✓ Saturn        47°
     19:05 ✓!Andromeda     72°  19:00 ✓!Andromeda     73°  19:15 ✓ Double Clust… 73°

    60°
                    ▃▃▃▃▃▃▃▃▃▃▃▃▃▃▃····
    30°             ████████████✗✗█                         ▃▃▃▃▃▃▃▃▃▃▃
        ▆▆▆▆▆▆▆▆▆▆▆▆█████oaks██████▆▆▆▆▆▆▆▆▆▆▆▆▆▆▆▆▆▆▆▆▆▆▆▆▆██library██▆▆▆▆▆▆▆▆▆▆▆▆
        N────────NE───────E─────────SE───────S────────SW────────W────────NW────────
     Orion Nebula · nebula · 18:40-19:05 (25 min)
     SE 118°, 22° up → SE 123°, 26° up · in view here: 19:35-20:45
     ✗ NOT APPROVED: it's behind the oaks at 18:40

## From a plan to printed cards

Build the program, and open a copy of the sample plan:

    stet build -o tmp/lineup
    cp examples/hilltop.json tmp/party.json
    tmp/lineup tmp/party.json

The board says that 14 of the 16 objects are approved, and that two slots clash. Press `O` to put each lane in a better order, which approves all 16 and ends the clash. Then press `q` to quit. Your changes are saved as you make them.

Now write the cards to a file that you can send to a printer. Each telescope's card starts a new page.

    tmp/lineup tmp/party.json --cards > tmp/cards.txt
    head -n 9 tmp/cards.txt

That prints:

    10-inch Dob · Maya
    Hilltop Park · Sat 9 Jan 2027, 18:15-20:45 MST
    Bearings are clockwise from true north. A fist at arm's length is about 10°.

    18:15-18:40  Saturn (planet)
                 Point S 201°, 49° up. By 18:40: SW 210°, 47° up.
                 RA 00h36m00s, Dec +01°15'00"
                 Rings are opening again. The bright dot nearby is Titan.
                 Next: M15 at 18:40, W 264°, 26° up.

A pocket card is a shorter one, 40 columns wide, for taping to the tube or reading on a phone. It gives each slot's start, its object and where to point then, with any warnings underneath. If you give both options, only the pocket cards are printed.

    tmp/lineup tmp/party.json --pocket > tmp/pocket.txt
    head -n 4 tmp/pocket.txt

That prints:

    10-inch Dob · Maya
    Sat 9 Jan 2027, 18:15-20:45 MST
    18:15 Saturn               S 201° 49° up
    18:40 M15                  W 264° 26° up

## Planning your own night

To start a new plan, name a file that doesn't exist. The program asks for the site, the date and the hours. Then press `n` to add each telescope, and `a` to enter objects and add them to its lane.

| Keys | What they do |
|-|-|
| arrows, or `h` `j` `k` `l` | Select a slot |
| Shift-arrows, or `H` `J` `K` `L` | Move it within its lane, or to another |
| `+` `-`, and `.` `,` | Make it 5 minutes, or 1, longer or shorter |
| `a`, `b`, `x` | Enter objects and add one, add a break, remove the slot |
| `p` | Pin or unpin the slot. An `@` before its time marks it as pinned |
| `o`, `O` | Search for a better order for this lane, or for each |
| `P` | Plan the whole night, moving slots between telescopes too |
| `n`, `t`, `X` | Add, change or remove a telescope |
| `s` | Change the site, the date or the hours |
| `c`, `?` | See the cards, or the keys and marks |
| `u`, `r`, `q` | Undo, redo, quit |

A skyline is a list of obstacles, as in `all 10, oaks 60-120 35, gym roof NW-NE 25`. Each has an optional name, the bearings that it covers going clockwise from true north, and its height. A view with nothing in the way is `all 0`. An object's coordinates are for J2000, as in `5 35 17` and `-5 23 28`, and a unit may come before the decimal point, as in `5h.588`.

The searches under `o`, `O` and `P` look for the fewest hidden slots, then the fewest that clash, then the fewest that are too bright or late, and then the fewest that lack variety. They leave a pinned slot on its telescope and at its start, even if it's hidden there, though your own edits can still shift or move it. Only `P` moves slots between telescopes, within the five limits in NOTES.md. To stop it from moving some kinds of object to a telescope, list them in that telescope's **Avoids** field, as in `galaxy, comet`.

If the plan can't be saved, the screen says NOT SAVED, and your changes go to a rescue copy in `star-party-rescue` in your home folder. The screen gives the copy's name. It's an ordinary plan file, which you can open or move into place, and it's removed if your own file is saved again.

Ctrl-Z saves the plan before it gives you the shell, so you can print the cards from there, and `fg` brings the program back. If that save fails, NOT SAVED is printed above the shell's prompt.

## Limits

The sky:
- A slot is checked at each whole minute, including its last, and not between them. So an object that's nearly overhead can pass behind a thin mast unnoticed.
- The Moon and the planets stay at the coordinates entered, so enter the ones for the site and the middle of that night. The Moon moves about half a degree an hour. Two hours from then it's a degree off, and may go behind the trees four minutes before its approval says.
- The site's form refuses a time zone that's more than 4 hours from the time that the longitude gives, unless it's `UTC`. If a file has such a zone, the board and every card say CHECK THE TIME ZONE. A wrong zone within 4 hours isn't caught.
- The first number of any angle has at most three digits before its point, in a form or a file, so write a catalog's `-0045` as `-00 45`.

Skylines:
- Heights and bearings are in whole degrees. A bearing may also be one of the eight compass points, so write `68` for `ENE`.
- A gap of one degree between obstacles, such as 359 to 360, is open sky, and Polaris can sit in it. To leave no gap, start one obstacle at the bearing where the other ends.
- The form refuses an obstacle's name that has a digit or a semicolon, since that may be two obstacles run together, so write `building two`.
- A skyline in a file isn't checked as the form's is. A file with such a name still opens, prints and saves, and an empty skyline hides nothing above the horizon.

Searches and cards:
- On a long lane, `o` and `O` may miss the best order.
- With up to 3 telescopes and 7 slots in all, `P` finds the best arrangement there is. On larger nights it may not, but its result is never worse than what `O` gives. Six telescopes with ten slots each take a second or two.
- On a pocket card, a name that doesn't fit on its line is cut short with `…`.

Saving:
- Quit before you move a rescue copy into place, or NOT SAVED stays.
- If the screen says that the rescue copy couldn't be written either, quit with `q`, which prints the plan for you to keep. Closing the terminal would then lose it.

## What's proved
`stet prove --thorough` proves the rules below for every plan. The proofs take the local times and the computed positions of the objects and the Sun as given, and don't rule out a panic or a hang. That each key and option does the right thing to the right slot, and what the screen shows, are only tested.

Slots and warnings:
- An object is approved exactly when it's above the horizon, and above or beside each of that telescope's obstacles, at every whole minute of its slot.
- Slots in one lane never overlap. They run back to back from the opening, each for its own length.
- Two slots are flagged as clashing exactly when different telescopes show one object in the same minute, and the warning names every such telescope. Two entries are one object exactly when both are the Moon, or their coordinates are within the limits in NOTES.md. That those limits take in everything within 6′ in the sky is only tested.
- A slot is too bright exactly when the Sun is too high for its kind at any of its minutes, by the limits in NOTES.md. It's late exactly when it ends after closing, and lacks variety exactly when the last object in its lane was of the same kind.
- A slot gets a warning for each of those faults that it has, and for no other.
- Times and warnings are always worked out from the plan as it is now.
- A zone fits exactly when it's UTC, or its clocks at the opening are within 4 hours of the longitude's time. The site's form never accepts one that doesn't fit. That it accepts the others is only tested.

Printed cards, whose wording, wrapping and width are only tested:
- A full card has every slot of its lane, each with its own warnings. That the slots come in order, with the right times and directions, is only tested.
- A pocket card has every slot of its lane, in order, each with its warnings. No name, however long, cuts a slot's start or direction short. That those read as on the full card is only tested.
- If the zone doesn't fit, every card has a warning.
- A position is rounded to the nearest degree and the nearest point of the compass.
- Printing the cards changes no file.

Edits and searches:
- Moving a slot, `o`, `O` and `P` never lose, repeat or resize a slot, and never change the site, an object or a skyline.
- Changing a telescope keeps its slots, and an object's slots follow it to a new name.
- A pinned slot has the same telescope and start after any search, and `P` keeps the five limits in NOTES.md. These two rules, and that `P` loses no slot, hold because each search's answer is checked as it runs.
- `P` either changes nothing, or leaves the night with fewer faults, taking the most serious first.
- `o` and `O` never leave the night worse by that same measure, so never with more hidden slots, nor with as many hidden and more clashing. This is checked on every search.
- Undo brings back the plan as it was a step earlier, and redo reverses that. That each edit is one step is only tested.

Saving, whose timing is only tested:
- A file is written over or removed only if it's found to hold what this run opened or tried to write, so another program's change is left alone. That nothing but a rescue copy is ever removed is only tested.
- A rescue copy never takes over a file that was already there.
- A plan counts as saved only if it has just been written, or its file has just been read and found as this run left it. That the file reads back as the same plan is only tested.
- If a save fails, the plan is marked as not saved, and no rescue copy is discarded. If the plan is new or has been edited, a rescue copy is tried, and it counts as kept only if it holds the present plan. That it's written whenever it can be is only tested.

## What's checked as it runs
- A file is refused if it has an unknown field, a value that's out of range, two objects with one name, or a slot whose object isn't listed. The program's own edits are proved never to make those last two.
- Each search's answer is checked for its pins. That of `o` or `O` is also checked for leaving the night no worse, and `P`'s for its other limits and for having each slot once. One that failed would panic, and leave the plan as it was. That the searches pass is only tested.
- An edit panics if it's given a lane, a row or an object that isn't there, or another object's name. The screen then says so, and the plan stays as it was before that key.

## What's only tested
`stet test --thorough --scripts` runs the tests, which try some inputs and not all.
- Positions and local times are compared with worked examples from Meeus's *Astronomical Algorithms*, and the cards' times, directions and warnings match a separate calculation at three sites. Pocket cards are compared with the full ones.
- The forms, and the reading of coordinates and skylines, are tried with good and mistyped text.
- The screen and the words on the cards are read back after pressing keys. Edits are compared with the same edits on plain lists. Nothing checks the colors.
- The order that `o` finds for a short lane is compared with trying every order.
- On small nights, `P` is compared with a slow model that tries every arrangement. Other tests check its speed and the counts that it shows, that the selection follows its slot, and that its result is no worse than `O`'s and the same each time.
- Saving and the rescue copy are tried with a closed terminal, Ctrl-Z, kills, power cuts, a full disk, another program's changes and two copies that have one file open.
- To check that earlier files still open, a test reads one, and `stet check` compares the saved types with the layout in saved/.
