// Lists the objects, with when the selected telescope can see each, to choose one for its lane.
import extra/term_ui as ui
import ./objects { SkyObject }
import ./planner { Planner }
import ./styles

const columns = [
  ui.TableColumn { title: "Object", width: :weighted(2) },
  ui.TableColumn { title: "Kind", width: :fixed(8) },
  ui.TableColumn { title: "RA and Dec", width: :fixed(20) },
  ui.TableColumn { title: "Slots", width: :fixed(5) },
  ui.TableColumn { title: "In view here", width: :weighted(3) },
]

// Returns the position of the object that's selected now.
pub fn show(planner: Planner, selected: Size) -> Size {
  listed = planner.plan().objects
  var chosen = selected
  ui.panel(title(planner), height: :fill, () => {
    if listed.is_empty() {
      return ui.label(" Press n to enter an object.", style: styles.accent)
    }

    chosen = ui.table_list("objects", columns, listed.size, selected, (row, column) => {
      ui.label(cell(planner, listed[row], column))
    })
  })

  if ui.is_pressed(:char('j')) and chosen + 1 < listed.size { chosen += 1 }
  if ui.is_pressed(:char('k')) and chosen > 0 { chosen -= 1 }
  chosen
}

fn title(planner: Planner) -> Text {
  telescope = planner.selected_telescope() else return "Objects"
  (schedule, cursor) = (planner.schedule, planner.cursor)
  start = schedule.bookings[cursor.lane].get(cursor.row)?.end else 0
  "Add to {telescope.name} at {schedule.night.clock(start)}"
}

fn cell(planner: Planner, object: SkyObject, column: Size) -> Text {
  match column {
    0 => object.name
    1 => object.kind.name
    2 => "{object.right_ascension} {object.declination}"
    3 => "{planner.plan().telescopes.sum(each => each.slots.count(slot => slot.object == object.name))}"
    else => {
      telescope = planner.selected_telescope() else return ""
      object.times_in_view(telescope.skyline, planner.schedule.night)
    }
  }
}
