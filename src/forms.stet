// The forms that the organizer fills in, and how their text becomes part of a plan.
import time { Date }
import unicode
import ./angles { Declination, Latitude, Longitude, RightAscension }
import ./objects { Kind, Name, SkyObject }
import ./plan { Telescope }
import ./site { ClockTime, Night, PartyDate, Site }
import ./skyline { Skyline }

pub table Field   | label: Str        | hint: Str {
  name            | "Name"            | "What the screen and the cards call it."
  latitude        | "Latitude"        | "Such as 40.01 N, or -33 52 08."
  longitude       | "Longitude"       | "With its side or its sign, such as 105.27 W or +13.4."
  time_zone       | "Time zone"       | "Such as America/Denver, or just Denver."
  date            | "Date"            | "The day when it opens, from 1900 to 2199, such as 2027-01-09."
  opens           | "Opens"           | "On the 24-hour clock, such as 19:30."
  closes          | "Closes"          | "On the 24-hour clock. It may be after midnight."
  volunteer       | "Volunteer"       | "Who runs it, for their card. It may be blank."
  skyline         | "Skyline"         | skyline_hint
  avoids          | "Avoids"          | avoids_hint
  kind            | "Kind"            | kind_hint
  right_ascension | "Right ascension" | "For J2000, such as 5 35 17, 5h35.3m or 83.82d."
  declination     | "Declination"     | "For J2000, such as -5 23 28 or +41.27."
  note            | "Note"            | "Anything for the volunteer's card. It may be blank."
}

const kind_hint = """
  moon, planet, star, double, cluster, globular, nebula, galaxy, comet or
  other. The first few letters will do.
  """

const avoids_hint = """
  Kinds of object that P won't move here, with commas between, or blank:
  moon, planet, star, double, cluster, globular, nebula, galaxy, comet, other.
  """

const skyline_hint = """
  Each tree or roof as NAME FROM-TO HEIGHT, with commas between, such as
      all 10, oaks 60-120 35, gym roof NW-NE 25
  All are in whole degrees. Bearings go clockwise, from north at 0.
  For a view with nothing in the way, type all 0.
  """

// A position says which one is being changed, and is none for a new one.
pub type Subject = site | telescope(Size?) | object(Size?)

pub data Form { subject: Subject, title: Text, values: Map<Field, Text>, mistake: Mistake? = none }

pub data Mistake { field: Field, message: Text }

// An input takes line breaks and tabs, which the board and the printed cards can't show.
fn Form.text(self, field: Field) -> Text {
  unicode.trim(@values[field]).replace("\n", " ").replace("\t", " ")
}

fn Form.misread(self, field: Field) -> Mistake {
  typed = @text(field)
  message = if typed.is_empty() { "is needed" } else { "can't be \"{typed}\"" }
  Mistake { field, message: "{field.label} {message}." }
}

fn blanks(fields: [Field]) -> Map<Field, Text> { Map.of(fields, field => (field, Text())) }

pub fn Form.for_new_site() -> Form {
  Form {
    subject: :site,
    title: "Where and when is the star party?",
    values: blanks([:name, :latitude, :longitude, :time_zone, :date, :opens, :closes]),
  }
}

pub fn Form.for_site(current: Site) -> Form {
  var form = Form.for_new_site()
  form.values[:name] = current.name
  form.values[:latitude] = "{current.latitude}"
  form.values[:longitude] = "{current.longitude}"
  form.values[:time_zone] = current.time_zone
  form.values[:date] = "{current.date}"
  form.values[:opens] = "{current.opens}"
  form.values[:closes] = "{current.closes}"
  form
}

pub fn Form.read_site(self) -> Site {
  claim if succeeds { Night.at(result).zone_fits }

  entered = Site {
    name: Name.of(@text(:name)) else fail @misread(:name),
    latitude: Latitude.read(@text(:latitude)) else fail @misread(:latitude),
    longitude: Longitude.read(@text(:longitude)) else fail @misread(:longitude),
    time_zone: site.find_zone(@text(:time_zone)) else fail @misread(:time_zone),
    date: read_date(@text(:date)) else fail @misread(:date),
    opens: ClockTime.read(@text(:opens)) else fail @misread(:opens),
    closes: ClockTime.read(@text(:closes)) else fail @misread(:closes),
  }

  if not Night.at(entered).zone_fits {
    fail Mistake {
      field: :time_zone,
      message: """
        {entered.time_zone} is more than 4 hours from this longitude's time.
        Either may be the mistake, so check the longitude too.
        """,
    }
  }

  entered
}

fn read_date(text: Str) -> PartyDate? { PartyDate.of(try Date.parse(text)) }

pub fn Form.for_new_telescope() -> Form {
  Form {
    subject: :telescope(none),
    title: "New telescope",
    values: blanks([:name, :volunteer, :skyline, :avoids]),
  }
}

pub fn Form.for_telescope(lane: Size, current: Telescope) -> Form {
  var form = Form { ..Form.for_new_telescope(), subject: :telescope(lane), title: "Telescope" }
  form.values[:name] = current.name
  form.values[:volunteer] = current.volunteer
  form.values[:skyline] = "{current.skyline}"
  if current.avoids is some(kinds) {
    form.values[:avoids] = kinds.map(kind => kind.name).join(", ")
  }

  form
}

pub fn Form.read_telescope(self, other_names: [Name]) -> Telescope {
  Telescope {
    name: @read_unique_name(other_names),
    volunteer: @text(:volunteer),
    skyline: @read_skyline(),
    avoids: @read_avoids(),
  }
}

fn Form.read_skyline(self) -> Skyline {
  Skyline.parse_typed(@text(:skyline)) catch refusal {
    message = match refusal {
      :bad_obstacle(text) => "\"{text}\" isn't NAME FROM-TO HEIGHT."
      :bearings_in_name(name) => "\"{name}\" has bearings in its name."
      :digit_or_semicolon_in_name(name) => """
        "{name}" has a digit or a semicolon in its name.
        It may be two obstacles. Put a comma between them, or spell out a number.
        """
      :empty => @misread(:skyline).message
    }

    fail Mistake { field: :skyline, message }
  }
}

fn Form.read_avoids(self) -> List<Kind>? {
  var kinds = List<Kind>()
  for part in @text(:avoids).split(',') {
    word = unicode.trim(part)
    if word.is_empty() { continue }

    kinds.push(read_kind(word)
      else fail Mistake { field: :avoids, message: "\"{word}\" isn't a kind of object." })
  }

  if kinds.is_empty() { none } else { kinds }
}

pub fn Form.for_new_object() -> Form {
  Form {
    subject: :object(none),
    title: "New object",
    values: blanks([:name, :kind, :right_ascension, :declination, :note]),
  }
}

pub fn Form.for_object(index: Size, current: SkyObject) -> Form {
  var form = Form { ..Form.for_new_object(), subject: :object(index), title: "Object" }
  form.values[:name] = current.name
  form.values[:kind] = current.kind.name
  form.values[:right_ascension] = "{current.right_ascension}"
  form.values[:declination] = "{current.declination}"
  form.values[:note] = current.note
  form
}

pub fn Form.read_object(self, other_names: [Name]) -> SkyObject {
  SkyObject {
    name: @read_unique_name(other_names),
    kind: read_kind(@text(:kind)) else fail @misread(:kind),
    right_ascension: RightAscension.read(@text(:right_ascension))
      else fail @misread(:right_ascension),
    declination: Declination.read(@text(:declination)) else fail @misread(:declination),
    note: @text(:note),
  }
}

fn read_kind(text: Str) -> Kind? {
  [only] = Kind.all.filter(kind => kind.name.starts_with(text.lower_ascii())) else return none
  only
}

fn Form.read_unique_name(self, other_names: [Name]) -> Name {
  name = Name.of(@text(:name)) else fail @misread(:name)
  if other_names.any(other => unicode.name_key(other) == unicode.name_key(name)) {
    fail Mistake { field: :name, message: "There's already one named {name}." }
  }

  name
}
