// The file that a plan is kept in. A save replaces all of it or none, and never overwrites what
// someone else has put there.
import file_changes
import io
import ./plan { Plan }

pub type PlanFile {
  path: Path,
  // What the file is known to hold. It's none if there's no file, or if a save has failed.
  pub readonly saved: Plan?,
  last_seen: List<u8>?,
  // A save that failed may still have replaced the file.
  last_tried: List<u8>?,
}

pub fn PlanFile.open(take path: Path) -> PlanFile {
  bytes = file_changes.snapshot(path).bytes
  saved: Plan? = if bytes is some(contents) { Plan.from_json(contents) } else { none }
  PlanFile { path, saved, last_seen: bytes, last_tried: bytes }
}

pub fn PlanFile.holds(self, plan: Plan) -> Bool { @saved is some(saved) and saved == plan }

// Fails with `changed` if another program has written to the file.
pub fn PlanFile.save(edit self, plan: Plan) {
  if @holds(plan) { return }

  @saved = none
  current = file_changes.snapshot(@path)
  if current.bytes != @last_seen and current.bytes != @last_tried { fail io.error(@path, :changed) }

  contents = plan.to_json().into_bytes()
  (@last_seen, @last_tried) = (current.bytes, contents)
  current.replace_if_unchanged(@path, contents)
  (@last_seen, @saved) = (contents, plan)
}
