// Shows one volunteer's card, as it will be printed.
import extra/term_ui as ui
import extra/tui { Style }
import ./cards { Emphasis }
import ./schedule { Schedule }
import ./styles
import ./warnings

pub fn show(schedule: Schedule, lane: Size) {
  lines = cards.lines(schedule, lane)
  ui.panel(cards.title(schedule, lane), height: :fill, padding: (1, 0), () => {
    ui.label("{schedule.plan.site.name} · {schedule.night.heading()}")
    if warnings.for_zone(schedule) is some(warning) { ui.text(warning, style: styles.bad) }
    ui.separator()

    // Each card has its own name, so that it opens at its top.
    ui.scroll_list("card {lane}", lines.size, index => {
      line = lines[index]
      ui.row(style: style_of(line.emphasis), () => {
        ui.label(line.times, width: :fixed(cards.margin_width))
        ui.text(line.text, width: :fill)
      })
    })
  })
}

fn style_of(emphasis: Emphasis) -> Style {
  match emphasis {
    :heading => styles.strong
    :plain => styles.plain
    :warning(concern) => styles.of_concern(concern)
  }
}
