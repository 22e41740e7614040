// The angles that the organizer types, read in the forms that atlases and maps print them.

const arcseconds_per_degree = 3600
const seconds_per_day = 86_400

pub type RightAngleOrLess = Int where -324_000 <= it <= 324_000
pub type HalfTurnOrLess = Int where -648_000 <= it <= 648_000
pub type SecondOfDay = Int where 0 <= it < 86_400

// North and east are positive.
pub data Latitude { arcseconds: RightAngleOrLess }
pub data Longitude { arcseconds: HalfTurnOrLess }
pub data Declination { arcseconds: RightAngleOrLess }
pub data RightAscension { seconds: SecondOfDay }

pub fn Latitude.degrees(self) -> F64 { F64(@arcseconds) / 3600.0 }
pub fn Longitude.degrees(self) -> F64 { F64(@arcseconds) / 3600.0 }
pub fn Declination.degrees(self) -> F64 { F64(@arcseconds) / 3600.0 }
pub fn RightAscension.degrees(self) -> F64 { F64(@seconds) / 240.0 }

pub Latitude is Shown {
  fn text(self) -> Text {
    "{degrees_text(@arcseconds)} {if @arcseconds < 0 { "S" } else { "N" }}"
  }
}

pub Longitude is Shown {
  fn text(self) -> Text {
    "{degrees_text(@arcseconds)} {if @arcseconds < 0 { "W" } else { "E" }}"
  }
}

pub Declination is Shown {
  fn text(self) -> Text {
    "{if @arcseconds < 0 { "-" } else { "+" }}{degrees_text(@arcseconds)}"
  }
}

pub RightAscension is Shown {
  fn text(self) -> Text {
    "{(@seconds / 3600).zero_pad(2)}h{(@seconds / 60 % 60).zero_pad(2)}m{(@seconds % 60).zero_pad(2)}s"
  }
}

pub Latitude is FromText {
  misfit = "must be a latitude, such as 40.01 N"

  fn read(text: Str) -> Latitude? {
    Latitude { arcseconds: try RightAngleOrLess.of(try read_signed(text, "n", "s")) }
  }
}

pub Longitude is FromText {
  misfit = "must be a longitude, such as 105.27 W"

  // A longitude has to say which side it's on, since Americans often leave out the minus sign.
  fn read(text: Str) -> Longitude? {
    typed = text.trim()
    if split_sign(typed).0 is none and split_side(typed, "e", "w").0 is none { return none }
    Longitude { arcseconds: try HalfTurnOrLess.of(try read_signed(text, "e", "w")) }
  }
}

pub Declination is FromText {
  misfit = "must be a declination, such as -5 23 28"

  fn read(text: Str) -> Declination? {
    Declination { arcseconds: try RightAngleOrLess.of(try read_signed(text, "n", "s")) }
  }
}

pub RightAscension is FromText {
  misfit = "must be a right ascension, such as 5h35m17s"

  // A lone number needs its unit, since catalogs give both hours and degrees.
  fn read(text: Str) -> RightAscension? {
    lower = text.trim().lower_ascii()
    if lower.to_float() is not none { return none }

    amount = try read_sexagesimal(lower)
    is_in_degrees = lower.contains("d") or lower.contains("°") or lower.contains("º")
    hours = if is_in_degrees { amount / 15.0 } else { amount }
    if hours >= 24.0 { return none }

    // The last half second of the day rounds up to 0h.
    RightAscension { seconds: try SecondOfDay.of((try in_seconds(hours)) % seconds_per_day) }
  }
}

fn degrees_text(arcseconds: HalfTurnOrLess) -> Text {
  size = arcseconds.abs()
  degrees = size / arcseconds_per_degree
  "{degrees.zero_pad(2)}°{(size / 60 % 60).zero_pad(2)}'{(size % 60).zero_pad(2)}\""
}

// Reads degrees that may have a sign before them or a side after them, and returns arcseconds.
fn read_signed(text: Str, positive: Str, negative: Str) -> Int? {
  (side, rest) = split_side(text.trim(), positive, negative)
  (sign, digits) = split_sign(rest)

  // Hours belong to a right ascension, and a sign with a side as well could mean either.
  if digits.contains("h") or (sign is not none and side is not none) { return none }

  // With neither, the last letter of "5 d 23 m 28 s" could be for seconds or for south.
  if sign is none and side is none and digits.ends_with(" s") { return none }
  (sign else side else 1) * try in_seconds(try read_sexagesimal(digits))
}

fn split_sign(text: Str) -> (Int?, Text) {
  if text.strip_prefix("+") is some(rest) { return (1, rest) }
  if (text.strip_prefix("-") else text.strip_prefix("−")) is some(rest) { return (-1, rest) }
  (none, text)
}

// The rest is returned in lower case.
fn split_side(text: Str, positive: Str, negative: Str) -> (Int?, Text) {
  lower = text.lower_ascii()
  if lower.strip_suffix(positive) is some(rest) { return (1, rest) }
  if lower.strip_suffix(negative) is some(rest) and not ends_in_seconds(text) { return (-1, rest) }
  (none, lower)
}

// In 5d23m28s the s is for seconds, since it's the only one and it matches the m. In 5d23m28S it's
// for south.
fn ends_in_seconds(text: Str) -> Bool {
  text.lower_ascii().count("s") == 1
    and ((text.contains("m") and text.ends_with("s"))
      or (text.contains("M") and text.ends_with("S")))
}

// Returns the place that a mark stands for: whole units, sixtieths or sixtieths of those.
table marked_place(mark: Char) -> Int? {
  'h' or 'd' or '°' or 'º'        => 0
  'm' or '\'' or '′' or '’'       => 1
  's' or '"' or '\u{2033}' or '”' => 2
  else                            => none
}

// Reads up to three numbers, each in sixtieths of the one before. Only the last may have a
// fraction, and only the first may begin with its point.
fn read_sexagesimal(text: Str) -> F64? {
  numbers = try split_numbers(text)
  if numbers.is_empty() or numbers.size > 3 { return none }

  // More digits are most likely degrees and minutes run together, as in -0045.
  if numbers[0].cut('.').0.size > 3 { return none }

  var total = 0.0
  for place, number in numbers {
    value = try number.to_float()
    if place > 0 and (value >= 60.0 or number.starts_with(".")) { return none }
    if place < numbers.size - 1 and number.contains(".") { return none }
    total += value / 60.0.powi(place)
  }

  total
}

// Each number may have one mark, which has to be the one for its place. Almanacs print the mark
// before the point, as in 5h.588.
fn split_numbers(text: Str) -> List<Text>? {
  var numbers = List<Text>(), is_marked = false, previous: Char = ' '
  for char in text.chars {
    if char is '0'..='9' | '.' {
      continues =
        previous is '0'..='9' | '.' or (char == '.' and marked_place(previous) is not none)
      if not continues {
        numbers.push("")
        is_marked = false
      }

      numbers[numbers.size - 1].push_char(char)
    } else if marked_place(char) == numbers.size - 1 and not is_marked {
      is_marked = true
    } else if char is not ' ' | ':' | '\u{a0}' {
      return none
    }

    previous = char
  }

  numbers
}

fn in_seconds(amount: F64) -> Int? { (amount * 3600.0).round().to_int() }
