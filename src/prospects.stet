// When each slot's object is hidden or too bright, worked out once so that a search can try the
// slot at any time without looking at the sky again.
import ./objects { Name, SkyObject }
import ./schedule { outshines }
import ./site { Night }
import ./skyline { Skyline }

// Holds the first and last minute of each run, in order.
pub type MinuteSet { runs: List<(Int, Int)> = [] }

fn MinuteSet.up_to(last_minute: Int, is_wanted: fn(Int) -> Bool) -> MinuteSet {
  var runs = List<(Int, Int)>()
  for minute in 0..=last_minute {
    if not is_wanted(minute) { continue }

    if runs.last() is some((_, last)) and last == minute - 1 {
      runs[runs.size - 1].1 = minute
    } else {
      runs.push((minute, minute))
    }
  }

  MinuteSet { runs }
}

// Whether it has any minute of a slot, including the slot's last.
pub fn MinuteSet.meets(self, start: Int, end: Int) -> Bool {
  @runs.get(@runs.partition_point(run => run.1 < start)) is some((first, _)) and first <= end
}

// `hidden` has an item for each skyline.
pub data Prospect { hidden: List<MinuteSet>, too_bright: MinuteSet }

// Returns one for each object, or break. It only holds for slots that end by `last_minute`.
pub fn of(
  objects: [SkyObject?],
  skylines: [Skyline],
  night: Night,
  last_minute: Int,
) -> List<Prospect> {
  sun = List.filled_by(last_minute + 1, minute => night.observer.locate_sun(night.moment(minute)))
  var known = Map<Name, Prospect>()
  objects.map(shown => {
    object = shown
      else return Prospect { hidden: skylines.map(_ => MinuteSet {}), too_bright: MinuteSet {} }
    copy known.get_or_insert_by(object.name, () => {
      path = List.filled_by(last_minute + 1, minute => object.position(night, minute))
      Prospect {
        hidden: skylines.map(
          skyline => MinuteSet.up_to(last_minute, minute => not skyline.is_cleared_by(path[minute]))
        ),
        too_bright: MinuteSet.up_to(last_minute, minute => outshines(sun[minute], object.kind)),
      }
    })
  })
}
