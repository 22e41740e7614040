// This run's rescue copy: a second plan file, in the home folder, for while the plan's own file
// can't be saved.
import file_details
import io
import settings
import ./plan { Plan }
import ./plan_file { PlanFile }

// Most disks allow no more bytes than this in a file's name.
const longest_name = 255

pub type Rescue {
  // It's none if there's no home folder.
  folder: Path?,
  // The name of the plan's own file, without its ending.
  stem: Text,
  file: PlanFile? = none,
}

// Where the copy is, or why it couldn't be written and where any earlier one still is.
pub type Outcome = kept(place: Text) | failed(reason: Text, earlier_place: Text?)

pub Outcome is Shown {
  fn text(self) -> Text {
    match self {
      :kept(place) => "Rescue copy: {place}"
      :failed(reason, none) => "There's no rescue copy. It couldn't be written either: {reason}"
      :failed(reason, some(place)) =>
        "The rescue copy couldn't be written either: {reason}. An earlier one is in {place}"
    }
  }
}

pub fn Rescue.new(plan_path: Path) -> Rescue {
  name = if plan_path.name() is some(found) { "{found}" } else { "plan" }
  (stem, _) = name.cut_last('.')
  Rescue {
    folder: settings.path("HOME/star-party-rescue") catch _ { none },
    stem: if stem.is_empty() { name } else { stem },
  }
}

pub spec fn Rescue.holds(self, plan: Plan) -> Bool { @file is some(file) and file.holds(plan) }

// Makes sure that the copy holds this plan, and writes it only if need be.
pub fn Rescue.keep(edit self, plan: Plan) -> Outcome {
  // **No false comfort.** It's reported as kept only if it has just been saved or found saved.
  claim if result is :kept(_) { @holds(plan) and PlanFile.save returned _ }

  // Opening a file would make its contents count as this run's own, to be written over.
  claim PlanFile.open never called

  folder = copy @folder else return :failed("there's no home folder", none)
  place = (@write(folder, plan) catch io.Error { reason: :changed, .. } {
    // Something else has changed or removed the copy, so that name is no longer this run's.
    @file = none
    @write(folder, plan)
  }) catch e {
    return :failed("{e.reason}", @earlier_place())
  }

  :kept(place)
}

fn Rescue.write(edit self, folder: Path, plan: Plan) -> Text {
  // A number that's counted could be taken by another run, after someone removed this one's copy.
  if @file is none {
    ending = "-{Random.below(1 << 32).hex(8)}.json"
    name = @stem.first_bytes(longest_name - ending.size) + ending
    @file = PlanFile.new("{folder}/{name}")
  }

  edit file = @file else panic("it has just been named")
  if file.saved is none { make_folder(folder) }
  file.save(plan)
  place_of(file)
}

// The home folder's own path is left out, so that this usually fits on one row of the screen.
fn place_of(file: PlanFile) -> Text {
  "~/star-party-rescue/{file.path.name() else panic("a copy has a name")}"
}

// Unlike `io.make_folders`, this never makes the home folder. It's private, as the plan may be.
fn make_folder(folder: Path) {
  file_details.make_folder(folder, 0o700, durable: false) catch io.Error { reason: :exists, .. } {}
  io.sync_parent(folder)
}

fn Rescue.earlier_place(self) -> Text? {
  file = try @file
  found = file.find_own() catch _ { none }
  found.map(_ => place_of(file))
}

// Removes the copy, if there is one. If that fails, the next call tries again.
pub fn Rescue.discard(edit self) {
  (@file else return).remove() catch _ { return }
  @file = none
}
