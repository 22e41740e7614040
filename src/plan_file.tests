import ./plan { Minutes, Place }
import ./samples { disk_with_plan, hilltop, hilltop_json }

with Fs, Disk, FileInfo, FileControl = disk_with_plan()

fn version(minutes: Minutes) -> Plan {
  var changed = hilltop()
  changed.resize_slot(Place { lane: 0, row: 0 }, minutes)
  changed
}

fn on_disk() -> Plan { Plan.from_json(Fs.files["plan.json"]) }

test "a save that fails after it has replaced the file doesn't block the next one" {
  var file = PlanFile.open("plan.json")

  // The new file is synced and put in place, and then its folder can't be synced.
  Fs.syncs_before_failure = 1
  expect file.save(version(1)) fails io.Error { .. }
  expect on_disk() == version(1) and not file.holds(version(1))

  // This one fails earlier, and leaves the file as it is.
  expect file.save(version(2)) fails io.Error { .. }
  expect on_disk() == version(1)

  Fs.syncs_before_failure = none
  file.save(version(3))
  expect on_disk() == version(3)
}

test "a plan that's in its file already isn't written again, so a full disk doesn't matter" {
  var file = PlanFile.open("plan.json")
  Fs.free_bytes = 0
  for _ in 0..2 { file.save(hilltop()) }
  expect file.holds(hilltop()) and Fs.files["plan.json"] == hilltop_json
}

test "a plan that has been saved survives a power cut" (seed: u8) {
  var file = PlanFile.open("plan.json")
  file.save(version(1))
  Disk.restart(seed)
  expect on_disk() == version(1)
}

test "of two copies that start a new plan, the second doesn't replace the first" {
  Fs.files.clear()
  var first = PlanFile.open("plan.json"), second = PlanFile.open("plan.json")
  first.save(version(1))
  for _ in 0..2 {
    expect second.save(version(2)) fails io.Error { reason: :changed, .. }
  }

  expect on_disk() == version(1)
}
