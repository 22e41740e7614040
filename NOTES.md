# Notes

## Open questions
- **Does "every minute of its slot" include the moment when the slot ends?** Here it does, since that's the safer reading. A slot from 20:00 to 20:15 is checked at 20:00, 20:01 and so on through 20:15.
- **Should the Moon and the planets move?** The spec has the organizer enter coordinates, so every object stays where it was entered. The Moon moves about half a degree an hour, so its coordinates should be the ones for the site and the middle of that night.

## Rules that must always hold
1. An object is approved only if it clears that telescope's skyline at every minute of its slot.
2. Slots in one lane never overlap.
3. Two telescopes showing the same object at once are always flagged.
4. The times and warnings that I see are for the plan as it is now, and not as it was before my last change.
5. Moving or ordering objects never loses one, repeats one or changes how long it's shown.
6. A volunteer's card points to where the object really is, and never hides a warning.
7. My plan isn't lost, whether the program is stopped, the disk is full or the file is open twice.
