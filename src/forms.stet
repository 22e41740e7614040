// The forms that the organizer fills in, and how their text becomes part of a plan.
import time { Date }
import unicode
import ./angles { Latitude, Longitude }
import ./objects { Name }
import ./site { ClockTime, PartyDate, Site }

pub table Field | label: Str  | hint: Str {
  name          | "Name"      | "Anything but blank."
  latitude      | "Latitude"  | "Such as 40.01 N, or -33 52 08."
  longitude     | "Longitude" | "With its side or its sign, such as 105.27 W or +13.4."
  time_zone     | "Time zone" | "Such as America/Denver, or just Denver."
  date          | "Date"      | "The day when it opens, from 1900 to 2199, such as 2027-01-09."
  opens         | "Opens"     | "On the 24-hour clock, such as 19:30."
  closes        | "Closes"    | "On the 24-hour clock. It may be after midnight."
}

pub type Subject = site

pub data Form { subject: Subject, title: Text, values: Map<Field, Text>, mistake: Mistake? = none }

pub data Mistake { field: Field, message: Text }

fn Form.text(self, field: Field) -> Text { unicode.trim(@values[field]) }

fn Form.misread(self, field: Field) -> Mistake {
  typed = @text(field)
  message = if typed.is_empty() { "is needed" } else { "can't be \"{typed}\"" }
  Mistake { field, message: "{field.label} {message}." }
}

fn blanks(fields: [Field]) -> Map<Field, Text> { Map.of(fields, field => (field, Text())) }

pub fn Form.for_new_site() -> Form {
  Form {
    subject: :site,
    title: "Where and when is the star party?",
    values: blanks([:name, :latitude, :longitude, :time_zone, :date, :opens, :closes]),
  }
}

pub fn Form.for_site(current: Site) -> Form {
  var form = Form.for_new_site()
  form.values[:name] = current.name
  form.values[:latitude] = "{current.latitude}"
  form.values[:longitude] = "{current.longitude}"
  form.values[:time_zone] = current.time_zone
  form.values[:date] = "{current.date}"
  form.values[:opens] = "{current.opens}"
  form.values[:closes] = "{current.closes}"
  form
}

pub fn Form.read_site(self) -> Site {
  Site {
    name: Name.of(@text(:name)) else fail @misread(:name),
    latitude: Latitude.read(@text(:latitude)) else fail @misread(:latitude),
    longitude: Longitude.read(@text(:longitude)) else fail @misread(:longitude),
    time_zone: site.find_zone(@text(:time_zone)) else fail @misread(:time_zone),
    date: read_date(@text(:date)) else fail @misread(:date),
    opens: ClockTime.read(@text(:opens)) else fail @misread(:opens),
    closes: ClockTime.read(@text(:closes)) else fail @misread(:closes),
  }
}

fn read_date(text: Str) -> PartyDate? { PartyDate.of(try Date.parse(text)) }
