// The file that a plan is kept in. A save replaces all of it or none, and never overwrites what
// someone else has put there.
import file_changes
import io
import ./plan { Plan }

pub type PlanFile {
  pub readonly path: Path,
  // What the file is known to hold. It's none if there's no file, or if a save has failed.
  pub readonly saved: Plan?,
  last_seen: List<u8>?,
  // A save that failed may still have replaced the file.
  last_tried: List<u8>?,
}

// For a name that should be free. If it isn't, saving fails.
pub fn PlanFile.new(take path: Path) -> PlanFile {
  claim result.saved is none and result.last_seen is none and result.last_tried is none

  PlanFile { path, saved: none, last_seen: none, last_tried: none }
}

pub fn PlanFile.open(take path: Path) -> PlanFile {
  claim never uses files except [file_changes.snapshot]

  // A file that's there is opened only if it's a plan, so no other can ever be saved over.
  claim if succeeds {
    result.last_tried == result.last_seen
      and if result.last_seen is some(contents) {
        result.saved is some(saved) and saved == Plan.from_json(contents)
      } else {
        result.saved is none
      }
  }

  bytes = file_changes.snapshot(path).bytes
  saved: Plan? = if bytes is some(contents) { Plan.from_json(contents) } else { none }
  PlanFile { path, saved, last_seen: bytes, last_tried: bytes }
}

pub fn PlanFile.holds(self, plan: Plan) -> Bool { @saved is some(saved) and saved == plan }

spec fn PlanFile.is_own(self, bytes: List<u8>?) -> Bool {
  bytes == @last_seen or bytes == @last_tried
}

// Makes sure that the file holds this plan, and writes it only if need be. Fails with `changed` if
// another program has changed or removed the file.
pub fn PlanFile.save(edit self, plan: Plan) {
  claim never uses files except [file_changes.snapshot, file_changes.Snapshot.replace_if_unchanged]

  // **Nothing overwritten.** It only writes this plan, over what this copy opened or wrote itself.
  claim before file_changes.Snapshot.replace_if_unchanged(replaced, _, written, _) {
    (old self).is_own(replaced.bytes) and written == plan.to_json().bytes
  }

  claim (old self).is_own(@last_seen) or @last_seen == plan.to_json().bytes
  claim (old self).is_own(@last_tried) or @last_tried == plan.to_json().bytes

  // **No false comfort.** A plan counts as saved only once it has been written, or if it was saved
  // before and the file is still as this copy left it.
  claim @holds(plan) == succeeds
  claim if succeeds and not (old self).holds(plan) {
    file_changes.Snapshot.replace_if_unchanged returned _
  }

  claim if succeeds and file_changes.Snapshot.replace_if_unchanged never called {
    any file_changes.snapshot returned current { current.bytes == old @last_seen }
  }

  claim if fails { @saved is none }

  was_saved = @saved.take()
  current = file_changes.snapshot(@path)
  if current.bytes != @last_seen and current.bytes != @last_tried { fail io.error(@path, :changed) }
  if current.bytes == @last_seen and was_saved is some(saved) and saved == plan {
    @saved = was_saved
    return
  }

  contents = plan.to_json().into_bytes()
  (@last_seen, @last_tried) = (current.bytes, contents)
  current.replace_if_unchanged(@path, contents)
  (@last_seen, @saved) = (contents, plan)
}

// Reads the file. Returns none if it's missing, or if something else has changed it.
pub fn PlanFile.find_own(self) -> file_changes.Snapshot? {
  current = file_changes.snapshot(@path)
  is_own = current.bytes == @last_seen or current.bytes == @last_tried
  if is_own and current.bytes is not none { current } else { none }
}

// Removes the file, unless something else has changed it.
pub fn PlanFile.remove(self) {
  claim never uses files except [file_changes.snapshot, file_changes.Snapshot.remove_if_unchanged]
  claim before file_changes.Snapshot.remove_if_unchanged(removed, _) { @is_own(removed.bytes) }

  if @find_own() is some(current) { current.remove_if_unchanged(@path) }
}
