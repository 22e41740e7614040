// What's open on the screen, and what happens when a form is handed in.
import io
import ./faults { Faults }
import ./forms { Form, Mistake }
import ./objects { Name }
import ./plan { Place, Plan }
import ./planner { Planner }
import ./rescue
import ./site { Site }

pub type Screen = board | objects | cards | help

// `rescue` is none if nothing has been changed, since there's then nothing to rescue.
pub data SaveProblem { error: io.Error, rescue: rescue.Outcome? }

pub data App {
  // There's no plan until the site has been entered.
  planner: Planner?,
  is_new_plan: Bool = false,
  screen: Screen = :board,
  selected_object: Size = 0,
  form: Form? = none,
  // Shown until the next key.
  notice: Text = "",
  save_problem: SaveProblem? = none,
}

pub fn App.new(take saved: Plan?) -> App {
  existing = saved else return App { planner: none, is_new_plan: true, form: Form.for_new_site() }
  App { planner: Planner.new(existing) }
}

// Whether the organizer has done more than look. Entering a new plan's site counts.
pub fn App.has_changes(self) -> Bool {
  @planner is some(planner) and (@is_new_plan or planner.has_history())
}

// Puts the open form into the plan and closes it, or else leaves it open and returns its mistake.
pub fn App.submit_form(edit self) -> Mistake? {
  var form = @form.take() else return none
  @apply(form) catch mistake {
    form.mistake = mistake
    @form = form
    return mistake
  }

  none
}

fn App.apply(edit self, form: Form) {
  match form.subject {
    :site => @set_site(form.read_site())
    :telescope(lane) => @set_telescope(lane, form)
    :object(index) => @set_object(index, form)
  }
}

fn App.set_site(edit self, take entered: Site) {
  edit current = @planner else {
    @planner = Planner.new(Plan.new(entered))
    return
  }

  var changed = copy current.plan()
  wanderers = changed.objects.filter(object => object.kind is :moon | :planet | :comet)
  if entered.date != changed.site.date and not wanderers.is_empty() {
    names = wanderers.map(object => "{object.name}").join(", ")
    @notice = "These move, so enter their coordinates for the new date: {names}"
  }

  changed.set_site(entered)
  current.commit(changed, current.cursor)
}

fn App.set_telescope(edit self, lane: Size?, form: Form) {
  edit current = @planner else panic("telescopes come after the site")
  var changed = copy current.plan(), cursor = current.cursor
  entered = form.read_telescope(all_but(lane, changed.telescopes.map(each => each.name)))
  if lane is some(existing) {
    changed.set_telescope(existing, entered)
  } else {
    cursor = Place { lane: changed.telescopes.size, row: 0 }
    changed.add_telescope(entered)
  }

  current.commit(changed, cursor)
}

fn App.set_object(edit self, index: Size?, form: Form) {
  edit current = @planner else panic("objects come after the site")
  var changed = copy current.plan()
  entered = form.read_object(all_but(index, changed.objects.map(each => each.name)))
  if index is some(existing) {
    // allow(slow-guard): working out the schedule again costs far more.
    changed.set_object(existing, entered)
  } else {
    @selected_object = changed.objects.size

    // allow(slow-guard): as above.
    changed.add_object(entered)
  }

  current.commit(changed, current.cursor)
}

pub fn App.remove_selected_object(edit self) {
  edit current = @planner else return
  name = (current.plan().objects.get(@selected_object) else return).name
  var changed = copy current.plan()
  changed.remove_object(@selected_object) catch used {
    @notice = "{name} is still in the lane for {used.telescope}. Remove it there first."
    return
  }

  @notice = "Removed {name}. Press u to undo."
  current.commit(changed, current.cursor)
}

pub fn App.order_lanes(edit self, lanes: [Size]) {
  edit current = @planner else return
  before = copy current.plan()
  current.order_lanes(lanes)

  outcome = if current.plan() == before {
    "No better order was found."
  } else {
    "Reordered. Press u to undo."
  }

  hidden = lanes.sum(lane => Faults.in_lane(current.schedule, lane).hidden)
  @notice = if hidden == 0 { outcome } else { "{outcome} Still not approved: {hidden}." }
}

pub fn App.plan_night(edit self) {
  edit current = @planner else return
  before = current.schedule.approved_count()
  found = current.plan_night() else {
    @notice = "No better arrangement was found."
    return
  }

  moved = found.score.transferred.with_noun("slot", "slots")
  approvals = "Approvals went from {before} to {current.schedule.approved_count()}."
  @notice = "{moved} changed telescope. {approvals} Press u to undo."
}

fn all_but(position: Size?, take names: List<Name>) -> List<Name> {
  if position is some(own) { _ = names.remove(own) }
  names
}
