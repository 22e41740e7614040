// Lists the board's keys, and what its marks mean.
import extra/term_ui as ui
import extra/tui
import ./lanes
import ./styles
import ./warnings { Concern }

const keys = [
  ("arrows, h j k l", "select a slot"),
  ("Shift-arrows, H J K L", "move it within its lane, or to another"),
  ("+ -   . ,", "make it 5 minutes, or 1, longer or shorter"),
  ("a   b   x", "add an object, add a break, remove the slot"),
  ("p", "pin or unpin the slot"),
  ("o   O", "find the best order for this lane, or for each"),
  ("P", "plan the whole night, moving slots between lanes"),
  ("n   t   X", "add, change or remove a telescope and its skyline"),
  ("Avoids, under n or t", "kinds of object that P won't move to that telescope"),
  ("s   c", "change the site, date or hours; see the cards"),
  ("u   r   q", "undo, redo, quit; changes are saved as you go"),
]

table meaning(concern: Concern) -> Str {
  :hidden   => "not approved: behind the skyline at some minute"
  :clash    => "another telescope shows it at the same time"
  :bright   => "the sky is too bright for it"
  :late     => "it runs past closing time"
  :sameness => "the same kind of object as the one before"
}

pub fn show() {
  ui.panel("Help", height: :fill, padding: (1, 0), () => ui.scroll("help", () => {
    for (key, action) in keys { entry(key, styles.accent, action) }
    ui.label("")
    entry("✓", styles.good, "approved: clear of the skyline at every minute")
    for concern in Concern.all {
      entry(concern.mark, styles.of_concern(concern), meaning(concern))
    }

    entry(lanes.pin_mark, styles.plain, "pinned: no search changes its telescope or start")
    entry("49°", styles.plain, "its height when the slot starts")
    entry("● ·", styles.plain, "its path in this slot, and in the rest of the night")
  }))
}

fn entry(term: Str, style: tui.Style, explanation: Str) {
  ui.row(() => {
    ui.label(term, style: style, width: :fixed(23))
    ui.text(explanation, width: :fill)
  })
}
