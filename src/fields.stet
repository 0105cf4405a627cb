// Reads the values in a command: its numbers, and its NAME=VALUE fields.
import ./plan { certain }

// Says what's wrong with a line, in words for the caller.
pub data BadLine { message: Text }

// How one kind of number is written.
pub data Unit {
  // Each has the power of ten that it stands for. The first match wins.
  suffixes: List<(Text, Int)>,
  allows_point: Bool = true,
  wording: Wording,
}

// How an error says what a value must be: by its range and an example, or always in the same words.
pub type Wording = range(unit_name: Text, example: Text) | fixed(Text)

pub const whole_number: Unit = Unit {
  suffixes: [("", 0)],
  allows_point: false,
  wording: :range("", "12"),
}

pub const microseconds: Unit = Unit {
  suffixes: [("us", 0), ("ms", 3), ("s", 6), ("", 0)],
  wording: :range(" microseconds", "1500, 1.5ms or 2s"),
}

pub const bits_a_second: Unit = Unit {
  suffixes: [("k", 3), ("M", 6), ("G", 9), ("", 0)],
  wording: :range(" bits a second", "9600, 250k or 5.5M"),
}

// A percentage is read as a Chance, whose smallest step is this many decimals of a percent.
const percent_decimals = 4

expect 100 * 10.pow(percent_decimals) == certain

// The sign is required, since 0.5 could mean either a half or half a percent.
const percentage: Unit = Unit {
  suffixes: [("%", percent_decimals)],
  wording: :fixed("from 0% to 100%, with at most four decimals"),
}

// Returns a decimal times 10^power, or none unless that's a whole number that fits in an Int.
fn scaled(decimal: Str, power: Int) -> Int? {
  (whole, after_point) = decimal.cut('.')
  fraction = (after_point else "").trim_end_chars("0")
  if whole.is_empty() or after_point == "" or fraction.size > power { return none }
  "{whole}{fraction.pad_end(power, '0')}".parse_digits(10)
}

fn Unit.read(self, text: Str) -> Int? {
  if text.has('.') and not @allows_point { return none }
  for (suffix, power) in @suffixes {
    if text.strip_suffix(suffix) is some(decimal) { return scaled(decimal, power) }
  }

  none
}

// Reads a number from `low` to `high`. `name` is what an error calls it.
pub fn read_number(name: Str, text: Str, unit: Unit, low: Int, high: Int) -> Int fails BadLine {
  claim if succeeds { low <= result <= high }

  if unit.read(text) is some(number) and low <= number <= high { return number }

  wanted = match unit.wording {
    :range(unit_name, example) => {
      // A value that's too fine can be in range and look just like the example.
      kind = if text.has('.') { "a whole number " } else { "" }
      "{kind}from {low} to {high}{unit_name}, written like {example}"
    }
    :fixed(words) => words
  }

  fail BadLine { message: "{name} must be {wanted}" }
}

pub type Fields { values: Map<Text, Text> }

// Reads words of the form NAME=VALUE, where each name is one of `names` and comes once at most.
pub fn Fields.read(words: [Str], names: [Str]) -> Fields fails BadLine {
  var values = Map<Text, Text>()
  for word in words {
    (name, after_sign) = word.cut('=')
    if after_sign is some(value) and names.has(name) {
      if values.has(name) { fail BadLine { message: "{name} is given twice" } }
      values[name] = value
    } else {
      fail BadLine { message: "expected NAME=VALUE, where NAME is one of: {names.join(" ")}" }
    }
  }

  Fields { values }
}

pub fn Fields.has(self, name: Str) -> Bool { @values.has(name) }

pub fn Fields.optional(self, name: Str, unit: Unit, low: Int, high: Int) -> Int? fails BadLine {
  claim if succeeds and result is some(number) { low <= number <= high }

  read_number(name, try @values.get(name), unit, low, high)
}

pub fn Fields.required(self, name: Str, unit: Unit, low: Int, high: Int) -> Int fails BadLine {
  claim if succeeds { low <= result <= high }

  @optional(name, unit, low, high) else fail BadLine { message: "{name} is missing" }
}

// Returns a chance in parts per million.
pub fn Fields.percent(self, name: Str) -> Int? fails BadLine {
  claim if succeeds and result is some(chance) { 0 <= chance <= certain }

  @optional(name, percentage, 0, certain)
}
