// Reads the values in a command: its numbers, and its NAME=VALUE fields.

// Says what's wrong with a line, in words for the caller.
pub data BadLine { message: Text }

// How one kind of number is written.
pub data Unit {
  name: Text,
  // Each has the power of ten that it stands for. The first match wins.
  suffixes: List<(Text, Int)>,
  example: Text,
  allows_point: Bool = true,
}

pub const whole_number: Unit = Unit {
  name: "",
  suffixes: [("", 0)],
  example: "12",
  allows_point: false,
}

pub const microseconds: Unit = Unit {
  name: " microseconds",
  suffixes: [("us", 0), ("ms", 3), ("s", 6), ("", 0)],
  example: "1500, 1.5ms or 2s",
}

pub const bits_a_second: Unit = Unit {
  name: " bits a second",
  suffixes: [("k", 3), ("M", 6), ("G", 9), ("", 0)],
  example: "9600, 250k or 5.5M",
}

// Returns a decimal times 10^power, or none unless that's a whole number that fits in an Int.
fn scaled(decimal: Str, power: Int) -> Int? {
  (whole, after_point) = decimal.cut('.')
  fraction = (after_point else "").trim_end_chars("0")
  if whole.is_empty() or after_point == "" or fraction.size > power { return none }
  "{whole}{fraction.pad_end(power, '0')}".parse_digits(10)
}

fn Unit.read(self, text: Str) -> Int? {
  if text.has('.') and not @allows_point { return none }
  for (suffix, power) in @suffixes {
    if text.strip_suffix(suffix) is some(decimal) { return scaled(decimal, power) }
  }

  none
}

// Reads a number from `low` to `high`. `name` is what an error calls it.
pub fn read_number(name: Str, text: Str, unit: Unit, low: Int, high: Int) -> Int fails BadLine {
  claim if succeeds { low <= result <= high }

  if unit.read(text) is some(number) and low <= number <= high { return number }

  // A value that's too fine can be in range and look just like the example.
  kind = if text.has('.') { "a whole number " } else { "" }
  fail BadLine {
    message: "{name} must be {kind}from {low} to {high}{unit.name}, written like {unit.example}",
  }
}

pub type Fields { values: Map<Text, Text> }

// Reads words of the form NAME=VALUE, where each name is one of `names` and comes once at most.
pub fn Fields.read(words: [Str], names: [Str]) -> Fields fails BadLine {
  var values = Map<Text, Text>()
  for word in words {
    (name, after_sign) = word.cut('=')
    if after_sign is some(value) and names.has(name) {
      if values.has(name) { fail BadLine { message: "{name} is given twice" } }
      values[name] = value
    } else {
      fail BadLine { message: "expected NAME=VALUE, where NAME is one of: {names.join(" ")}" }
    }
  }

  Fields { values }
}

pub fn Fields.has(self, name: Str) -> Bool { @values.has(name) }

pub fn Fields.optional(self, name: Str, unit: Unit, low: Int, high: Int) -> Int? fails BadLine {
  claim if succeeds and result is some(number) { low <= number <= high }

  read_number(name, try @values.get(name), unit, low, high)
}

pub fn Fields.required(self, name: Str, unit: Unit, low: Int, high: Int) -> Int fails BadLine {
  claim if succeeds { low <= result <= high }

  @optional(name, unit, low, high) else fail BadLine { message: "{name} is missing" }
}

// Returns a chance in parts per million.
pub fn Fields.percent(self, name: Str) -> Int? fails BadLine {
  claim if succeeds and result is some(parts) { 0 <= parts <= 1_000_000 }

  text = try @values.get(name)
  if text.strip_suffix("%") is some(decimal)
      and scaled(decimal, 4) is some(parts)
      and parts <= 1_000_000 {
    return parts
  }

  // The sign is required, since 0.5 could mean either a half or half a percent.
  fail BadLine { message: "{name} must be from 0% to 100%, with at most four decimals" }
}
