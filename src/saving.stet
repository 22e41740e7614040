// Decides when the open plan is saved, when it goes to the rescue copy, and what's said if it isn't
// in its file.
import system
import extra/term_ui as ui
import ./app { App, SaveProblem }
import ./plan_file { PlanFile }
import ./rescue { Rescue }
import ./search_keys

const save_interval = 250ms

// How often a plan that's saved is checked to be still in its file.
const check_interval = 1s

// What's on the screen, and the two places where its plan may be kept.
pub type OpenPlan { pub app: App, file: PlanFile, rescue: Rescue }

// If there's no such file, it's a new plan.
pub fn OpenPlan.open(path: Path) -> OpenPlan {
  file = PlanFile.open(path)
  OpenPlan { app: App.new(file.saved), file, rescue: Rescue.new(path) }
}

// Puts the plan in its file, or else in the rescue copy, and records which for the screen.
pub fn OpenPlan.save(edit self) {
  // **Saved, rescued or told.** A plan that isn't in its file is flagged. If it has been changed,
  // it's in the rescue copy, or that's flagged too.
  claim identical(@app, App { ..old @app, save_problem: @app.save_problem })
  claim if @app.planner is some(planner) {
    match @app.save_problem {
      none => @file.holds(planner.plan())
      some(problem) => not @file.holds(planner.plan()) and match problem.rescue {
        none => not @app.is_new_plan and not planner.has_history()
        some(:kept(_)) => @rescue.holds(planner.plan())
        some(:failed(_, _)) => Rescue.keep called
      }
    }
  }

  // A run that has only looked writes no copy, and a copy goes only once the plan is in its file.
  claim before Rescue.keep(_, _) { (old @app).has_changes() }
  claim before Rescue.discard(_) { last PlanFile.save returned _ and Rescue.keep never called }

  current = (@app.planner else return).plan()
  @file.save(current) catch error {
    outcome = if @app.has_changes() { some(@rescue.keep(current)) } else { none }
    @app.save_problem = SaveProblem { error, rescue: outcome }
    return
  }

  @app.save_problem = none
  @rescue.discard()
}

// Saves soon after a change, and at once before a search or Ctrl-Z. At Ctrl-Z it also warns if that
// fails. Editing goes on after a failure, and the save is tried again.
pub fn OpenPlan.save_on_time_or_key(edit self) {
  current = (@app.planner else return).plan()
  var is_due = ui.every("save", if @file.holds(current) { check_interval } else { save_interval })
  var is_suspending = false

  // Each `intercept_keys` runs the whole view again for every key, so one call watches for both.
  ui.intercept_keys(event => {
    if search_keys.may_start_search(event) { is_due = true }
    if event is :key(:char('z'), :ctrl) { is_suspending = true }
    false
  })

  if is_suspending { @save_or_warn_shell() } else if is_due { @save() }
}

// `ui.run` suspends the program before it draws again. So the warning is logged, and appears on the
// shell's screen as this one is left.
fn OpenPlan.save_or_warn_shell(edit self) {
  @save()
  if @app.save_problem is some(problem) {
    Log.line("lineup: NOT SAVED: {problem.error}")
    log_rescue(problem)
  }
}

// The last save, once the terminal has been put back. Returns false if it had to print the plan.
pub fn OpenPlan.save_or_print(edit self) -> Bool {
  @save()
  (some(planner), some(problem)) = (@app.planner, @app.save_problem) else return true
  Console.print(planner.plan().to_json())
  Log.line("lineup: can't save the plan, so it's printed above: {problem.error}")
  log_rescue(problem)
  false
}

fn log_rescue(problem: SaveProblem) {
  if problem.rescue is some(outcome) { Log.line("lineup: {system.unquoted_line("{outcome}")}") }
}
