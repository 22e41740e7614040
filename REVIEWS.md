# Reviews

## 9 January 2027, of 6d88d8f
Two bugs were found. Neither gives a wrong approval or hides a warning.

### What was tried
- 3,000 random small nights, with pins, breaks and avoided kinds, through `o` or `P` on a real terminal, against a separate model that tries every arrangement. `P` always had the fewest faults. Six telescopes with ten slots each took at most 1.6 s, and 30 with 100 each took 10 s.
- 1,500 pocket cards at random sites, zones and dates, against a separate calculation. They differed only in a few zones of Canada, Mexico and Western Sahara, where the program's zone data (2026f) is newer than the other's (2025b).
- Pocket cards with names in several scripts, emoji and control characters. Files that are empty, cut short, doubled or piped in, or that have a repeated or unknown field.
- Saving through links, with the file or its folder removed or replaced, with two copies open, with the rescue folder moved, and at signals, Ctrl-C and Ctrl-Z.
- 20,000 random keys and pastes, while resizing the window down to one cell. Nothing panicked.

### Bugs
**1. Ctrl-Z just after a change leaves it unsaved, with no warning, for as long as the program is suspended.**
- Input: from a shell, open a copy of examples/hilltop.json. Press `+`, and Ctrl-Z within about a quarter of a second. Or press `P`, and Ctrl-Z while the screen says `Searching…`. Then run `lineup FILE --pocket`.
- Right answer: the change is in the file, so after `+` the Dob's Orion Nebula starts at 18:45. By rule 9 of NOTES.md, a change is soon in the file or a rescue copy, or the screen says that it's in neither. By rule 7, stopping the program doesn't lose it.
- What it did: the cards gave the old 18:40. Ten seconds after `+`, and fifteen after `P`, the file was as it had been, and nothing said so. After `+`, `kill -9 %1` then lost the change, and there was no rescue copy. The change is saved after `fg`, or if the terminal is closed.

**2. `o` adds a clash in order to gain variety.**
- Input: examples/hilltop.json, opening at 19:15, with these lanes and minutes. Press `o` on the Dob.
  - Dob: Pleiades 30, M37 30, Orion Nebula 30
  - SCT: Andromeda 30, Orion Nebula 15
  - Refractor: Almach 45, Orion Nebula 30
- Right answer: `No better order was found.` NOTES.md says that ordering prefers the fewest clashes to the fewest repeated kinds. Nothing is hidden, the Dob clashes only with the Refractor, and no order does better without putting the Orion Nebula behind the oaks.
- What it did: it said `Reordered`, and moved the Dob's Orion Nebula to 19:45, where it clashes with both the SCT and the Refractor. The board went from `2 clashing` to `3 clashing`. The night got more clashes, and no fewer hidden slots, in 3 of about 1,500 random tries of `o`.

### For the owner to decide
Neither README.md nor NOTES.md rules these out, but each could hurt. They're at the sample's site, unless they name another.

1. **Should a rescue copy that's moved into place end NOT SAVED?** README.md suggests moving it. If that's done while the program is open, the file holds just the plan on the screen, but NOT SAVED stays. Later changes go only to a new rescue copy, and the exit code is 1.
2. **Should a large object's two entries clash?** `Pleiades` at 3 47 24 +24 07 and `M45` at 3 46 24 +24 06 50 are the same cluster, but 60 s apart. Two telescopes show them at once with no flag.
3. **Should a gap of one degree between obstacles count as open sky?** With `oaks 270-359 50, pines 0-90 50`, Polaris is approved from 22:00 to 23:00, at 40° up, since it stays between 359° and 360°. With `270-0` it isn't.
4. **Should a slot be checked between its minutes?** An object at 2 00 00 +39 48 is approved from 18:40 to 18:55 with `mast 170-190 90`, though it passes behind the mast.
5. **Should a skyline in a file be checked as the form's is?** `oaks 60-130; shed 140-150 5` is read as one low obstacle, and an empty skyline as none. Either way the Dob's Orion Nebula is approved at 18:40, behind the oaks.
6. **Should cards mark the hour that comes twice?** On 7 November 2027, from 00:30 to 02:30, a card has two slots at 01:00 and two at 01:30. Its heading says `00:30-02:30 MST`, though that 00:30 is MDT.
7. **Should a wrong zone within 4 hours be caught?** A site in Puerto Rico with `America/Argentina/San_Juan` gets no warning, and its sky is an hour out.
8. **Should an emoji that's made of several characters count as two columns?** It does on terminals that join them. By the C library's count, which doesn't, a pocket card with a name of such emoji had a line 52 columns wide.
9. **Should a card warn of a planet's old coordinates?** Changing the sample's year to 2029 gives one notice, until the next key. The cards then point to where Saturn was in 2027, with no warning. The Moon is fixed in the same way, even within a night.
10. **Should a run that has only looked keep a rescue copy?** If the file is removed meanwhile, the screen says NOT SAVED, and a kill then loses the only copy. With no home folder, closing the terminal at NOT SAVED loses an edited plan too.
