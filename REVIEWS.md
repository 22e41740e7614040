# Reviews

The four bugs below have been fixed, and an angle that begins with four digits is now refused. The owner has settled the other questions: that behavior stays as it is.

## 9 January 2027, of 6d88d8f
Two bugs were found. Neither gives a wrong approval or hides a warning.

### What was tried
- 3,000 random small nights, with pins, breaks and avoided kinds, through `o` or `P` on a real terminal, against a separate model that tries every arrangement. `P` always had the fewest faults. Six telescopes with ten slots each took at most 1.6 s, and 30 with 100 each took 10 s.
- 1,500 pocket cards at random sites, zones and dates, against a separate calculation. They differed only in a few zones of Canada, Mexico and Western Sahara, where the program's zone data (2026f) is newer than the other's (2025b).
- Pocket cards with names in several scripts, emoji and control characters. Files that are empty, cut short, doubled or piped in, or that have a repeated or unknown field.
- Saving through links, with the file or its folder removed or replaced, with two copies open, with the rescue folder moved, and at signals, Ctrl-C and Ctrl-Z.
- 20,000 random keys and pastes, while resizing the window down to one cell. Nothing panicked.

### Bugs
**1. Ctrl-Z just after a change leaves it unsaved, with no warning, for as long as the program is suspended.**
- Input: from a shell, open a copy of examples/hilltop.json. Press `+`, and Ctrl-Z within about a quarter of a second. Or press `P`, and Ctrl-Z while the screen says `Searching…`. Then run `lineup FILE --pocket`.
- Right answer: the change is in the file, so after `+` the Dob's Orion Nebula starts at 18:45. By rule 9 of NOTES.md, a change is soon in the file or a rescue copy, or the screen says that it's in neither. By rule 7, stopping the program doesn't lose it.
- What it did: the cards gave the old 18:40. Ten seconds after `+`, and fifteen after `P`, the file was as it had been, and nothing said so. After `+`, `kill -9 %1` then lost the change, and there was no rescue copy. The change is saved after `fg`, or if the terminal is closed.

**2. `o` adds a clash in order to gain variety.**
- Input: examples/hilltop.json, opening at 19:15, with these lanes and minutes. Press `o` on the Dob.
  - Dob: Pleiades 30, M37 30, Orion Nebula 30
  - SCT: Andromeda 30, Orion Nebula 15
  - Refractor: Almach 45, Orion Nebula 30
- Right answer: `No better order was found.` NOTES.md says that ordering prefers the fewest clashes to the fewest repeated kinds. Nothing is hidden, the Dob clashes only with the Refractor, and no order does better without putting the Orion Nebula behind the oaks.
- What it did: it said `Reordered`, and moved the Dob's Orion Nebula to 19:45, where it clashes with both the SCT and the Refractor. The board went from `2 clashing` to `3 clashing`. The night got more clashes, and no fewer hidden slots, in 3 of about 1,500 random tries of `o`.

### For the owner to decide
Neither README.md nor NOTES.md rules these out, but each could hurt. They're at the sample's site, unless they name another.

1. **Should a rescue copy that's moved into place end NOT SAVED?** README.md suggests moving it. If that's done while the program is open, the file holds just the plan on the screen, but NOT SAVED stays. Later changes go only to a new rescue copy, and the exit code is 1.
2. **Should a large object's two entries clash?** `Pleiades` at 3 47 24 +24 07 and `M45` at 3 46 24 +24 06 50 are the same cluster, but 60 s apart. Two telescopes show them at once with no flag.
3. **Should a gap of one degree between obstacles count as open sky?** With `oaks 270-359 50, pines 0-90 50`, Polaris is approved from 22:00 to 23:00, at 40° up, since it stays between 359° and 360°. With `270-0` it isn't.
4. **Should a slot be checked between its minutes?** An object at 2 00 00 +39 48 is approved from 18:40 to 18:55 with `mast 170-190 90`, though it passes behind the mast.
5. **Should a skyline in a file be checked as the form's is?** `oaks 60-130; shed 140-150 5` is read as one low obstacle, and an empty skyline as none. Either way the Dob's Orion Nebula is approved at 18:40, behind the oaks.
6. **Should cards mark the hour that comes twice?** On 7 November 2027, from 00:30 to 02:30, a card has two slots at 01:00 and two at 01:30. Its heading says `00:30-02:30 MST`, though that 00:30 is MDT.
7. **Should a wrong zone within 4 hours be caught?** A site in Puerto Rico with `America/Argentina/San_Juan` gets no warning, and its sky is an hour out.
8. **Should an emoji that's made of several characters count as two columns?** It does on terminals that join them. By the C library's count, which doesn't, a pocket card with a name of such emoji had a line 52 columns wide.
9. **Should a card warn of a planet's old coordinates?** Changing the sample's year to 2029 gives one notice, until the next key. The cards then point to where Saturn was in 2027, with no warning. The Moon is fixed in the same way, even within a night.
10. **Should a run that has only looked keep a rescue copy?** If the file is removed meanwhile, the screen says NOT SAVED, and a kill then loses the only copy. With no home folder, closing the terminal at NOT SAVED loses an edited plan too.

## 9 January 2027, a second review, of 6629c0d
Two more bugs were found. In each, a form misreads what was typed and says nothing, so a hidden object can be approved. The code hasn't changed since the review above, so its bugs and questions stand.

### What was tried
- About 130 odd entries pasted into the forms: coordinates as books and catalogs print them, zones, times, mistyped skylines, control characters and bytes that aren't UTF-8. About 30 files with a field of the wrong type or at the edge of its range.
- 1,020 nights that were built to have no hidden slot and then shuffled, with and without pins. `o` approved every slot again on all 840 lanes, of 6 to 25 slots. So did `P` on all 180 nights, of up to six telescopes with ten slots each.
- Files and folders without permission, a limit on a file's size, odd and very long file names, a dangling link, and odd or empty values of `HOME`. Each change was saved, or else flagged and printed. Saving keeps a file's permissions.
- `kill`, `kill -HUP` and leaving the shell after Ctrl-Z, which all save the change. A terminal that stops taking output: the change that had been made was saved, though a signal then took 10 s to end the program.
- A list of 13,226 objects, 5,000 edits in a row, 100 telescopes, lanes of 110 slots, and slots a day long. No search took over 4 s.
- Forms, the list and the cards in a small window, a note longer than the screen, canceling one form and opening another, and undoing after every telescope was removed.

### Bugs
**1. An angle with its unit before the decimal point, such as `5h.588` or `-5°.39`, is accepted as a different angle.**
- Input: open a copy of examples/hilltop.json. Press `j` and `J`, which moves the Dob's Orion Nebula to 19:05. Press `a`, select the Orion Nebula and press `e`. Replace its right ascension with `5h.588`, and press Ctrl-S and Esc.
- Right answer: the same as for `5.588h`, or else a refusal. Almanacs and astronomy books print the unit over the decimal point, and this is how that's typed. With `5.588h` the object is at 05h35m17s, and the slot says `NOT APPROVED: it's behind the oaks at 19:05`. Rules 1 and 6 of NOTES.md rule out approving it, or pointing elsewhere.
- What it did: it saved 05h00m35s, nearly 9° away, and said `Approved: it clears this skyline at every minute`. The pocket card has `SE 131° 32° up` and no warning, where the object is at `SE 123° 26° up`. A file with `5h.588` is read in the same way.
- Other fields and units go wrong too, by less:

  | Field | Typed | Means | Saved as |
  |-|-|-|-|
  | Right ascension | `83°.82` | 05h35m17s | 05h32m03s |
  | Right ascension | `5h35m.3` | 05h35m18s | 05h35m00s |
  | Declination | `-5°.39` | -05°23'24" | -05°00'23" |
  | Latitude | `40°.5 N` | 40°30'00" N | 40°00'30" N |
  | Longitude | `105°.27 W` | 105°16'12" W | 105°00'16" W |

**2. An obstacle with bearings such as `ENE-SSE` is dropped from the skyline if no comma follows it.**
- Input: open a copy of examples/hilltop.json, and press `t`. Replace the Dob's skyline with `oaks ENE-SSE 35; library 250-300 20`, and press Ctrl-S. Pasting the two obstacles on separate lines, with no semicolon, does the same.
- Right answer: a refusal, or a skyline that has the oaks. NOTES.md says that the form refuses a name with two bearings in a row, since that may be another obstacle that was mistyped. It does refuse `oaks NE-SE 35; library 250-300 20`, and it refuses `ENE-SSE` when a comma follows. With those bearings in degrees, as `oaks 68-158 35`, the Orion Nebula isn't approved at 18:40.
- What it did: it accepted the text as one obstacle, from 250° to 300°, with the oaks as part of its name. The Orion Nebula was approved at 18:40, at 22° up behind oaks of 35°, and its card has no warning. The form still shows the oaks when it's opened again. `oaks east-southeast 35` is swallowed in the same way.

### For the owner to decide
1. **Should a declination of four digits be refused?** Some catalogs run degrees and minutes together. `-0523` is refused, but within a degree of the equator the minutes are taken for degrees, so `-0045` is saved as 45° south.
2. **Should "in view here" have a row of its own?** At 80 columns it's cut off when the object is below the horizon for its whole slot, which is when it's most wanted. Add Albireo to the end of the SCT's lane, and the row ends `in view here…`. The list under `a` has the times.
3. **Should saving say that a file has another hard link?** The link is broken at the first save, and the other name keeps the old plan, so cards that are printed from it are out of date.
