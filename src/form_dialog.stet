// Shows the open form over the rest of the screen.
import extra/term_ui as ui
import ./app { App }
import ./forms { Field }
import ./styles

const label_columns = 17

pub fn show(edit state: App) {
  edit form = state.form else return
  fields = form.values.keys()
  var is_submitted = false, is_canceled = false
  ui.dialog("form", copy form.title, width: :fixed(80), () => {
    for index, field in fields {
      var is_entered = false
      ui.row(() => {
        style = if ui.has_focus(field.name) { styles.accent } else { styles.plain }
        ui.label(" {field.label}", style: style, width: :fixed(label_columns))
        is_entered = ui.text_input(field.name, edit form.values[field], max_rows: 3)
      })

      if ui.has_changed(field.name, form.values[field]) { form.mistake = none }
      if is_entered {
        if fields.get(index + 1) is some(next) { ui.focus(next.name) } else { is_submitted = true }
      }
    }

    ui.separator()
    ui.column(padding: (1, 0), () => {
      if form.mistake is some(mistake) { ui.text(mistake.message, style: styles.bad) }
      if fields.first_where(field => ui.has_focus(field.name)) is some(focused) {
        ui.text(focused.hint)
      }

      ui.label("Enter next  ↑↓ move  Ctrl-S done  Esc cancel", style: styles.muted)
    })

    if ui.is_pressed(:char('s'), mods: :ctrl) { is_submitted = true }
    if ui.is_pressed(:escape) { is_canceled = true }
  })

  if is_submitted and state.submit_form() is some(mistake) { ui.focus(mistake.field.name) }
  if is_canceled { state.form = none }
}
