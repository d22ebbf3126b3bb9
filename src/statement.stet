// The lines of a plot file. Each is a keyword, some names and some settings, as in
// `on moon window at=70`. A word that starts with # begins a comment.
import unicode

pub data Place { file: Text, line: Int }

// Something that's wrong with a plot. One that's about the whole plot has no place.
pub data Mistake { place: Place?, problem: Text }

pub Mistake is Shown {
  fn text(self) -> Text {
    if @place is some(place) { "{place.file}:{place.line}: {@problem}" } else { @problem }
  }
}

// Lengths, angles and levels are all written with up to three decimals.
pub type Number = Decimal(3)

pub type Keyword = stage | mark | lamp | cue | on | marks | hold | trim

pub type Statement {
  pub readonly place: Place,
  pub readonly keyword: Keyword,
  pub readonly names: List<Text> = [],
  settings: Map<Text, Text> = Map(),
}

pub fn statements_of(file: Str, text: Str) -> List<Statement> {
  var statements = List<Statement>()
  unified = text.trim_prefix("\u{feff}").replace("\r\n", "\n")
  for index, line in unicode.split_where(unified, ends_line) {
    words = line.words().list()
    comment = words.find_where(word => word.starts_with("#")) else words.size
    if comment > 0 {
      statements.push(statement_of(Place { file, line: index + 1 }, words[..comment]))
    }
  }

  statements
}

// Whatever an editor may show as a new line has to end a comment too.
fn ends_line(c: Char) -> Bool { c is '\n'..='\r' | '\u{85}' | '\u{2028}' | '\u{2029}' }

fn statement_of(place: Place, words: [Str]) -> Statement {
  require words.size > 0

  keyword = Keyword.from_name(words[0]) else {
    known = Keyword.all.map(each => each.name).join(", ")
    fail Mistake { place, problem: "a line starts with one of {known}, not with '{words[0]}'" }
  }

  var statement = Statement { place, keyword }
  for word in words[1..] {
    if word.cut('=') is (key, some(value)) {
      if statement.settings.has(key) { fail statement.mistake("{key}= is given twice") }
      statement.settings[key] = value
    } else if word.chars.any(c => c is '/' | '\\' | ',' or c.is_unsafe_to_print()) {
      fail statement.mistake(
        "'{word}' can't be a name, as it has a comma, a slash or a control character"
      )
    } else {
      statement.names.push(word)
    }
  }

  statement
}

pub fn Statement.mistake(self, problem: Str) -> Mistake { Mistake { place: @place, problem } }

// Refuses any other setting, so that a misspelled shutter isn't quietly left open.
pub fn Statement.allow(self, keys: [Str]) {
  for key, _ in @settings {
    if not keys.has(key) { fail @mistake("'{@keyword.name}' has no setting {key}=") }
  }
}

pub fn Statement.only_name(self) -> Text {
  [name] = @names else fail @mistake("'{@keyword.name}' takes one name, with no spaces in it")
  name
}

pub fn Statement.setting(self, key: Str) -> Text? { try @settings.get(key) }

pub fn Statement.required(self, key: Str) -> Text {
  @setting(key) else fail @mistake("'{@keyword.name}' needs {key}=")
}

// Reads a setting that's one number. It's required unless there's a default.
pub fn Statement.number(
  self,
  key: Str,
  low: Number,
  high: Number,
  default: Number? = none,
) -> Number {
  claim if succeeds { low <= result <= high or result == default }

  if default is some(number) and not @settings.has(key) { return number }
  @number_in(key, @required(key), low, high)
}

// Reads a number that's one part of a setting.
pub fn Statement.number_in(self, key: Str, text: Str, low: Number, high: Number) -> Number {
  claim if succeeds { low <= result <= high }

  if Number.read(text) is some(number) and low <= number <= high { return number }
  range = "from {shown(low)} to {shown(high)}"
  fail @mistake("{key}= needs a number {range}, with at most 3 decimals, not '{text}'")
}

pub fn Statement.whole_number(self, key: Str, high: Int) -> Int {
  claim if succeeds { 0 <= result <= high }

  text = @required(key)
  if text.to_int() is some(number) and 0 <= number <= high { return number }
  fail @mistake("{key}= needs a whole number from 0 to {high}, not '{text}'")
}

pub fn shown(number: Number) -> Text { number.text().without_trailing_zeros() }
