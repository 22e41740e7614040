// When each slot's object is hidden or too bright, worked out once so that a search can try the
// slot at any time without looking at the sky again.
import ./minute_set { MinuteSet }
import ./objects { Name, SkyObject }
import ./schedule { outshines }
import ./site { Night }
import ./skyline { Skyline }

// `hidden` has an item for each skyline.
pub data Prospect { hidden: List<MinuteSet>, too_bright: MinuteSet }

// Returns one for each object, or break. It only holds for slots that end by `last_minute`.
pub fn of(
  objects: [SkyObject?],
  skylines: [Skyline],
  night: Night,
  last_minute: Int,
) -> List<Prospect> {
  sun = List.filled_by(last_minute + 1, minute => night.observer.locate_sun(night.moment(minute)))
  var known = Map<Name, Prospect>()
  objects.map(shown => {
    object = shown else return Prospect {
      hidden: skylines.map(_ => MinuteSet.empty()),
      too_bright: MinuteSet.empty(),
    }

    copy known.get_or_insert_by(object.name, () => {
      path = List.filled_by(last_minute + 1, minute => object.position(night, minute))
      Prospect {
        hidden: skylines.map(
          skyline => MinuteSet.up_to(last_minute, minute => not skyline.is_cleared_by(path[minute]))
        ),
        too_bright: MinuteSet.up_to(last_minute, minute => outshines(sun[minute], object.kind)),
      }
    })
  })
}
