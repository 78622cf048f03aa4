// One line of a show file, which has the form `KIND SUBJECT key=value key=value flag  # comment`.
// Each setting is taken once, so whatever is left at the end is a mistake.

pub data Mistake { line: Int, message: Text }

// The range of a number, which is written with up to three decimal places.
pub type Number = Decimal(3)
pub data Range { low: Number, high: Number }

pub type Statement {
  pub readonly line: Int,
  pub readonly kind: Text,
  pub readonly subject: Text,
  settings: Map<Text, Text?>,
}

// Returns none for a line that's blank or only a comment.
pub fn parse(line: Int, text: Str) -> Statement? {
  (code, _) = text.cut('#')
  words = code.words().list()
  kind = try words.first()
  subject = words.get(1) else fail Mistake { line, message: "expected something after '{kind}'" }
  var statement = Statement { line, kind, subject, settings: Map() }
  for word in words[2..] {
    (key, value) = word.cut('=')
    if statement.settings.has(key) { fail statement.mistake("'{key}' is given twice") }
    statement.settings[key] = value
  }

  statement
}

pub fn Statement.mistake(self, message: Str) -> Mistake { Mistake { line: @line, message } }

pub fn Statement.take_flag(edit self, key: Str) -> Bool {
  value = @settings.swap_remove(key) else return false
  if value is not none { fail @mistake("'{key}' doesn't take a value") }
  true
}

// Without a default, the setting is required.
pub fn Statement.take_text(edit self, key: Str, default: Str? = none) -> Text {
  value = @settings.swap_remove(key) else return default else fail @mistake("{key}= is missing")
  value else fail @mistake("'{key}' needs a value, as in {key}=…")
}

// Whether a setting, or else its default, is this many thousandths.
pub spec fn Statement.gives(self, key: Str, default: Str, thousandths: Int) -> Bool {
  match @settings.get(key) {
    none => Number.read(default)?.units == thousandths
    some(value) => value is some(text) and Number.read(text)?.units == thousandths
  }
}

// Returns a number in thousandths.
pub fn Statement.take_number(edit self, key: Str, range: Range, default: Str? = none) -> Int {
  text = @take_text(key, default)
  @number(key, text, range)
}

// Returns a value for each of `count` jets. The line gives either one for all, or one for each.
pub fn Statement.take_each(edit self, key: Str, count: Size, default: Str?) -> List<Text> {
  claim if succeeds { result.size == count }

  text = @take_text(key, default)
  values = text.split(',').map(value => copy value)
  if values.size == count { return values }
  [value] =
    values else fail @mistake("{key} has {values.size} values for {count.with_noun("jet", "jets")}")
  List.filled(count, value)
}

pub fn Statement.has(self, key: Str) -> Bool { @settings.has(key) }

// Reads `text` in thousandths. `name` is what a mistake calls it.
pub fn Statement.number(self, name: Str, text: Str, range: Range) -> Int {
  claim if succeeds { range.low.units <= result <= range.high.units }

  number = Number.read(text)
    else fail @mistake("{name} has to be a number with at most 3 decimals, and not '{text}'")
  if not range.low <= number <= range.high {
    low = range.low.text().without_trailing_zeros()
    high = range.high.text().without_trailing_zeros()
    fail @mistake("{name} has to be from {low} to {high}, and not {text}")
  }

  number.units
}

pub fn Statement.finish(self) {
  for key, _ in @settings { fail @mistake("'{key}' isn't a setting of a {@kind}") }
}
