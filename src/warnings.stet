// Puts a slot's verdict into words, which the screen and the cards share.
import ./bookings { Booking }
import ./objects { SkyObject }
import ./schedule { Schedule, Verdict }
import ./site { Night }
import ./sky
import ./skyline { Skyline }

// The most serious comes first.
pub table Concern | mark: Str | title: Str {
  hidden          | "✗"       | "NOT APPROVED"
  clash           | "!"       | "CLASH"
  bright          | "*"       | "Too bright"
  late            | ">"       | "Runs late"
  sameness        | "="       | "No variety"
}

pub data Warning { concern: Concern, detail: Text }

pub Warning is Shown {
  fn text(self) -> Text { "{@concern.title}: {@detail}" }
}

// This one is about the whole night, so it goes at the head of the board and of every card.
pub fn for_zone(schedule: Schedule) -> Text? {
  claim (result is none) == Night.at(schedule.plan.site).zone_fits

  if schedule.night.zone_fits { return none }
  "CHECK THE TIME ZONE: {schedule.plan.site.time_zone} doesn't fit the longitude"
}

// Whether this is among the things that are wrong with a slot. A Schedule's claims say when each
// part of a verdict is true.
pub spec fn applies(concern: Concern, booking: Booking, verdict: Verdict) -> Bool {
  match concern {
    :hidden => booking.object is not none and verdict.hidden_at is not none
    :clash => verdict.clashing_lanes.size > 0
    :bright => verdict.is_too_bright
    :late => verdict.runs_late
    :sameness => verdict.repeats_kind
  }
}

// Returns what's wrong with a slot, the most serious first.
pub fn concerns(schedule: Schedule, lane: Size, row: Size) -> List<Concern> {
  require lane < schedule.bookings.size, row < schedule.bookings[lane].size

  claim result.has(:hidden)
    == (schedule.bookings[lane][row].object is not none and not schedule.is_approved(lane, row))
  claim every concern: Concern {
    result.has(concern)
      == applies(concern, schedule.bookings[lane][row], schedule.verdicts[lane][row])
  }

  verdict = schedule.verdicts[lane][row]
  is_break = schedule.bookings[lane][row].object is none
  var found = List<Concern>()
  if not is_break and not schedule.is_approved(lane, row) { found.push(:hidden) }
  if not verdict.clashing_lanes.is_empty() { found.push(:clash) }
  if verdict.is_too_bright { found.push(:bright) }
  if verdict.runs_late { found.push(:late) }
  if verdict.repeats_kind { found.push(:sameness) }
  found
}

pub fn for_slot(schedule: Schedule, lane: Size, row: Size) -> List<Warning> {
  require lane < schedule.bookings.size, row < schedule.bookings[lane].size

  // **Every warning.** There's one for each thing that's wrong, and none for anything else.
  claim every concern: Concern {
    result.any(warning => warning.concern == concern)
      == applies(concern, schedule.bookings[lane][row], schedule.verdicts[lane][row])
  }

  // **Every telescope.** A clash names each of the others.
  claim every warning in result {
    if warning.concern is :clash {
      every other in schedule.verdicts[lane][row].clashing_lanes {
        warning.detail.contains(schedule.plan.telescopes[other].name)
      }
    }
  }

  concerns(schedule, lane, row)
    .map(concern => Warning { concern, detail: detail(concern, schedule, lane, row) })
}

fn detail(concern: Concern, schedule: Schedule, lane: Size, row: Size) -> Text {
  (booking, verdict) = (schedule.bookings[lane][row], schedule.verdicts[lane][row])
  (night, telescopes) = (schedule.night, schedule.plan.telescopes)
  match concern {
    :hidden => {
      object = booking.object else panic("a break can't be hidden")
      minute = verdict.hidden_at else panic("a hidden object has a first hidden minute")
      how_hidden(object, telescopes[lane].skyline, night, minute, minute == booking.start)
    }
    :clash => {
      others = verdict.clashing_lanes.map(other => "{telescopes[other].name}")
      "also showing on {others.join(" and ")}"
    }
    :bright => "it needs a darker sky"
    :late => "the party closes at {night.clock(night.length)}"
    :sameness => "it's the same kind of object as the last one"
  }
}

fn how_hidden(
  object: SkyObject,
  skyline: Skyline,
  night: Night,
  minute: Int,
  is_at_start: Bool,
) -> Text {
  position = object.position(night, minute)
  clock = night.clock(minute)
  if position.height > 0 {
    obstacle = skyline.obstacle_at(position) else panic("only an obstacle hides what has risen")
    name = if obstacle.name.is_empty() { "skyline" } else { obstacle.name.trim_prefix("the ") }
    return "{if is_at_start { "it's" } else { "it goes" }} behind the {name} at {clock}"
  }

  if not is_at_start { return "it sets at {clock}" }
  if (night.observer.latitude.degrees() - object.declination.degrees()).abs() >= 90.0 {
    return "it never rises at this site"
  }

  is_in_east = position.bearing < sky.full_turn / 2
  if is_in_east { "it won't have risen by {clock}" } else { "it will have set by {clock}" }
}
