// Where and when the star party is. A night's times are minutes since it opened, so they stay in
// order across midnight and when the clocks change.
import json { Json }
import time { Date, TimeOfDay }
import tzdata
import zone { LocalTime, Zone }
import ./angles { Latitude, Longitude }
import ./sky { Observer }

// The formulas in sky.stet drift outside these years.
pub type PartyDate = Date where 1900 <= it.year <= 2199, "must be from 1900 to 2199"

pub type ZoneName = Text where tzdata.tzif(it) is not none, "must be a zone, such as America/Denver"

// A local time on the 24-hour clock.
pub data ClockTime { hour: time.Hour, minute: time.MinuteOrSecond }

pub ClockTime is Shown {
  fn text(self) -> Text { "{@hour.zero_pad(2)}:{@minute.zero_pad(2)}" }
}

pub ClockTime is FromText {
  misfit = "must be a time, such as 19:30"

  fn read(text: Str) -> ClockTime? {
    (hour, some(minute)) = text.trim().cut(':') else return none
    if minute.size != 2 { return none }
    ClockTime {
      hour: try time.Hour.of(try hour.parse_digits(10)),
      minute: try time.MinuteOrSecond.of(try minute.parse_digits(10)),
    }
  }
}

// The party opens on `date`. It closes the next day, unless `closes` is later than `opens`.
pub data Site is Json {
  name: Text,
  latitude: Latitude,
  longitude: Longitude,
  time_zone: ZoneName,
  date: PartyDate,
  opens: ClockTime,
  closes: ClockTime,
}

// Accepts a zone's name in any case, or just its city if no other zone has that city.
pub fn find_zone(typed: Str) -> ZoneName? {
  wanted = typed.trim().replace(" ", "_").lower_ascii()
  names = tzdata.names()
  if names.first_where(name => name.lower_ascii() == wanted) is some(name) {
    return ZoneName.of(name)
  }

  // The zones under Etc aren't cities, and the sign in Etc/GMT-7 is the opposite of the usual one.
  cities = names.filter(name => {
    not name.starts_with("Etc/") and name.lower_ascii().ends_with("/{wanted}")
  })

  first = try cities.first()
  if cities.all(name => tzdata.tzif(name) == tzdata.tzif(first)) {
    ZoneName.of(first)
  } else {
    none
  }
}

// These are in arcseconds of longitude, at 15° an hour.
const full_turn = 360 * 3600
const widest_zone_gap = 4 * 15 * 3600

pub type Night {
  pub readonly observer: Observer,
  // How many minutes the party is open for.
  pub readonly length: Int,
  // If it doesn't, the zone or the longitude is probably a mistake.
  pub readonly zone_fits: Bool,
  opening: Moment,
  clocks: Zone,
}

pub fn Night.at(site: Site) -> Night {
  claim result.zone_fits == fits(site, result.clocks.offset_at(result.opening).seconds)

  clocks = tzdata.load(site.time_zone) else panic("a ZoneName is in the database")
  opening = moment_of(clocks, site.date, site.opens)
  closes_same_day = (site.closes.hour, site.closes.minute) > (site.opens.hour, site.opens.minute)
  next_day = site.date.plus_days(1) else panic("a PartyDate has a next day")
  closing = moment_of(clocks, if closes_same_day { site.date } else { next_day }, site.closes)
  Night {
    observer: Observer { latitude: site.latitude, longitude: site.longitude },
    length: (closing - opening).seconds() / 60,
    zone_fits: fits(site, clocks.offset_at(opening).seconds),
    opening,
    clocks,
  }
}

// Whether the site's zone suits its longitude, when its clocks are this far ahead of Greenwich.
fn fits(site: Site, seconds_ahead: zone.OffsetSeconds) -> Bool {
  // **A zone fits** if it's UTC, or if its clocks are at most 4 hours from the longitude's time,
  // leaving aside whole days. The sky turns 15 arcseconds in a second.
  claim result
    == (site.time_zone == "UTC" or site.time_zone == "Etc/UTC" or any days in -8..=8 {
      (15 * (seconds_ahead + days * 24 * 3600) - site.longitude.arcseconds).abs() <= 15 * 4 * 3600
    })

  gap = (15 * seconds_ahead - site.longitude.arcseconds).floor_mod(full_turn)
  site.time_zone is "UTC" | "Etc/UTC" or min(gap, full_turn - gap) <= widest_zone_gap
}

// A time that the clocks show twice means the first. One that they skip means the moment when they
// jump, which keeps the closing from coming before the opening.
fn moment_of(clocks: Zone, date: Date, clock: ClockTime) -> Moment {
  time = TimeOfDay { hour: clock.hour, minute: clock.minute, second: 0, ms: 0 }
  match clocks.to_moment(LocalTime { date, time }) {
    :unique(moment) | :ambiguous(moment, _) => moment
    :skipped(before, _) => clocks.next_change(before) else panic("the clocks jump after this")
  }
}

pub fn Night.moment(self, minute: Int) -> Moment { @opening + 1m * minute }

// Returns what the site's clocks show, such as 21:05.
pub fn Night.clock(self, minute: Int) -> Text { @clocks.format("%H:%M", @moment(minute)) }

// Returns the date and the hours, such as "Sat 9 Jan 2027, 18:30-21:00 MST".
pub fn Night.heading(self) -> Text {
  opens = @clocks.format("%a %-d %b %Y, %H:%M", @opening)
  "{opens}-{@clocks.format("%H:%M %Z", @moment(@length))}"
}
