# Star Party Lineup

Plans what each of a club's telescopes shows on a public night. Each telescope has its own skyline and a lane of objects. Move an object, and its time and height are worked out again, with a warning if it will be behind the trees or will have set. Each volunteer gets a timed card.

     Hilltop Park · Sat 9 Jan 2027, 18:15-20:45 MST       14/16 approved 2 clashing
     10-inch Dob · Maya         8-inch SCT · Tomás         Refractor · Priya
     18:15 ✓ Saturn        49°  18:15 ✓ Albireo       18°  18:15 ✓ Almach        83°
     18:40 ✗ Orion Nebula  22°  18:30 ✓ Pleiades      60°  18:45 ✓ Saturn        47°
     19:05 ✓!Andromeda     72°  19:00 ✓!Andromeda     73°  19:15 ✓ Double Clust… 73°

    60°
                    ▃▃▃▃▃▃▃▃▃▃▃▃▃▃▃····
    30°             ████████████✗✗█                         ▃▃▃▃▃▃▃▃▃▃▃
        ▆▆▆▆▆▆▆▆▆▆▆▆█████oaks██████▆▆▆▆▆▆▆▆▆▆▆▆▆▆▆▆▆▆▆▆▆▆▆▆▆██library██▆▆▆▆▆▆▆▆▆▆▆▆
        N────────NE───────E─────────SE───────S────────SW────────W────────NW────────
     Orion Nebula · nebula · 18:40-19:05 (25 min)
     SE 118°, 22° up → SE 123°, 26° up · in view here: 19:35-20:45
     ✗ NOT APPROVED: it's behind the oaks at 18:40

## Running it

    stet build -o tmp/lineup
    cp examples/hilltop.json tmp/party.json
    tmp/lineup tmp/party.json            # press O to mend this sample's faults
    tmp/lineup tmp/party.json --cards    # prints the cards, a page each
    tmp/lineup tmp/party.json --pocket   # prints short cards, 40 columns wide

Name a file that doesn't exist to start a new plan. Changes are saved as you make them.

While the screen says NOT SAVED, your changes go to a rescue copy in `star-party-rescue` in your home folder, and the screen says where. It's an ordinary plan file, which you can open or move into place. It's removed if your own file is saved again. If the screen says that the copy couldn't be written either, quit with `q`, which prints the plan for you to keep. Closing the terminal would then lose it.

Ctrl-Z saves the plan before it gives you the shell, so you can print the cards from there, and `fg` brings it back. If that save fails, NOT SAVED is printed above the shell's prompt.

| Keys | What they do |
|-|-|
| arrows, or `h` `j` `k` `l` | Select a slot |
| Shift-arrows, or `H` `J` `K` `L` | Move it within its lane, or to another |
| `+` `-`, and `.` `,` | Make it 5 minutes, or 1, longer or shorter |
| `a`, `b`, `x` | Enter objects and add one, add a break, remove the slot |
| `p` | Pin or unpin the slot. An `@` before its time marks it as pinned |
| `o`, `O` | Search for a better order for this lane, or for each |
| `P` | Plan the whole night, moving slots between telescopes too |
| `n`, `t`, `X` | Add, change or remove a telescope |
| `s` | Change the site, the date or the hours |
| `c`, `?` | See the cards, or the keys and marks |
| `u`, `r`, `q` | Undo, redo, quit |

`P` looks for the arrangement with the fewest hidden slots, and then the fewest that clash, are too bright or late, lack variety, change telescope and change their start. It keeps each break with its telescope, never gives a telescope an object that it already has, and ends each lane in the last 15 minutes, or no further from them than it does now. With up to 3 telescopes and 7 slots in all, the result is the best there is. On larger nights it may not be, but it's never worse than what `O` gives. Six telescopes with ten slots each take about a second.

`o`, `O` and `P` leave a pinned slot on its telescope and at its start, even if it's hidden there. Your own edits can still shift or move it.

A pocket card is for taping to the tube or reading on a phone. It gives each slot's start, its object and where to point then, with any warnings underneath. A name that doesn't fit on its line is cut short with `…`. Given both `--cards` and `--pocket`, the program prints only the pocket cards.

    10-inch Dob · Maya
    Sat 9 Jan 2027, 18:15-20:45 MST
    18:15 Saturn               S 201° 49° up
    18:40 Orion Nebula        SE 118° 22° up
          NOT APPROVED: it's behind the oaks
          at 18:40

A skyline is a list of obstacles, as in `all 10, oaks 60-120 35, gym roof NW-NE 25`. Each has an optional name, the bearings that it covers going clockwise from true north, and its height in whole degrees. A bearing is in whole degrees too, or is one of the eight compass points, so write `68` for `ENE`. The form refuses a name that has a digit or a semicolon, since that may be two obstacles run together, so write `building two`. A file with such a name still opens, prints and saves.

An object's coordinates are for J2000, as in `5 35 17` and `-5 23 28`. A unit may come before the decimal point, as in `5h.588`. The first number of any angle has at most three digits before its point, in a form or a file, so write a catalog's `-0045` as `-00 45`.

A telescope's optional **Avoids** field lists kinds of object, as in `galaxy, comet`. It only stops `P` from moving those to it.

A slot is checked at each whole minute, including its last, and not between them. So an object that's nearly overhead can pass behind a thin mast unnoticed.

The Moon and the planets stay at the coordinates entered, so enter the ones for the site and the middle of that night. The Moon moves about half a degree an hour. Two hours from then it's a degree off, and may go behind the trees four minutes before its approval says.

The site's form refuses a time zone that's more than 4 hours from the time that the longitude gives, unless it's `UTC`. If a file has such a zone, the board and every card say CHECK THE TIME ZONE. A wrong zone within 4 hours isn't caught.

## What's proved
The proofs take the local times and the computed positions of the objects and the Sun as given, and don't rule out a panic or a hang. That each key and option does the right thing to the right slot, and what the screen shows, are only tested.

Slots and warnings:
- An object is approved exactly when it's above the horizon, and above or beside each of that telescope's obstacles, at every whole minute of its slot.
- Slots in one lane never overlap. They run back to back from the opening, each for its own length.
- Two slots are flagged as clashing exactly when different telescopes show one object in the same minute, and the warning names every such telescope. Two entries are one object exactly when both are the Moon, or their coordinates are within the limits in NOTES.md. That those limits take in everything within 6′ in the sky is only tested.
- A slot is too bright exactly when the Sun is too high for its kind at any of its minutes, by the limits in NOTES.md. It's late exactly when it ends after closing, and lacks variety exactly when the last object in its lane was of the same kind.
- A slot gets a warning for each of those faults that it has, and for no other.
- Times and warnings are always worked out from the plan as it is now.
- A zone fits exactly when it's UTC, or its clocks at the opening are within 4 hours of the longitude's time. The site's form never accepts one that doesn't fit. That it accepts the others is only tested.

Printed cards, whose wording, wrapping and width are only tested:
- A full card has every slot of its lane, each with its own warnings. That the slots come in order, with the right times and directions, is only tested.
- A pocket card has every slot of its lane, in order, each with its warnings. No name, however long, cuts a slot's start or direction short. That those read as on the full card is only tested.
- If the zone doesn't fit, every card has a warning.
- A position is rounded to the nearest degree and the nearest point of the compass.
- Printing the cards changes no file.

Edits and searches:
- Moving a slot, `o`, `O` and `P` never lose, repeat or resize a slot, and never change the site, an object or a skyline.
- Changing a telescope keeps its slots, and an object's slots follow it to a new name.
- A pinned slot has the same telescope and start after any search, and `P` keeps the five limits in NOTES.md. These two rules, and that `P` loses no slot, hold because each search's answer is checked as it runs.
- `P` either changes nothing, or leaves the night with fewer faults, taking the most serious first.
- `o` and `O` never leave the night worse by that same measure, so never with more hidden slots, nor with as many hidden and more clashing. This is checked on every search. That the board's count of clashing slots is the same one is only tested.
- Undo brings back the plan as it was a step earlier, and redo reverses that. That each edit is one step is only tested.

Saving, whose timing is only tested:
- A file is written over or removed only if it's found to hold what this run opened or tried to write, so another program's change is left alone. That nothing but a rescue copy is ever removed is only tested.
- A rescue copy never takes over a file that was already there.
- A plan counts as saved only if it has just been written, or its file has just been read and found as this run left it. That the file reads back as the same plan is only tested.
- If a save fails, the plan is marked as not saved, and no rescue copy is discarded. If the plan is new or has been edited, a rescue copy is tried, and it counts as kept only if it holds the present plan. That it's written whenever it can be is only tested.

## What's checked as it runs
- A file is refused if it has an unknown field, a value that's out of range, two objects with one name, or a slot whose object isn't listed. The program's own edits are proved never to make those last two.
- Each search's answer is checked for its pins. That of `o` or `O` is also checked for leaving the night no worse, and `P`'s for its other limits and for having each slot once. One that failed would panic, and leave the plan as it was. That the searches pass is only tested.
- An edit panics if it's given a lane, a row or an object that isn't there, or another object's name. The screen then says so, and the plan stays as it was before that key.

## What's only tested
- The positions themselves, and local times. They match worked examples from Meeus's *Astronomical Algorithms*, and the cards' times, directions and warnings match a separate calculation at three sites. Pocket cards are compared with the full ones.
- Reading coordinates and skylines, and the forms.
- The screen, its keys, and the words on the cards. Edits are compared with the same edits on plain lists. Nothing checks the colors.
- How good an order is. On short lanes it's compared with trying every order. On a long one the search may miss the best.
- How good `P`'s arrangement is, including that it's no worse than `O`'s and the same each time. Small nights are compared with a slow model that tries every arrangement. Its speed, the counts that it shows and the selection following its slot are only tested too.
- Saving and the rescue copy, including a closed terminal, Ctrl-Z, kills, power cuts, a full disk, another program's changes and two copies that have one file open.
- That earlier files can still be read. A test reads one, and `stet check` compares the saved types with the layout in saved/.
