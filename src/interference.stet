// Finds the interference that a transmission meets on one channel. A long test may have thousands
// of spells, so they're sorted, and a lookup skips those that are over or haven't begun.
import cost
import ./frames { Micros, Timestamp }
import ./plan { Chance, Spell }

pub type Interference {
  spells: List<Spell>,       // in the order that they begin
  over_by: List<Timestamp>,  // For each spell, the time by which it and all before it have ended.
} where over_by.size == spells.size

pub fn Interference.new(take spells: List<Spell>) -> Interference {
  spells.sort_by(spell => spell.from)
  var over_by = List<Timestamp>()
  for spell in spells { over_by.push(max(spell.until, over_by.last() else 0)) }
  Interference { spells, over_by }
}

// Returns the loss of the worst spell that overlaps a transmission, or 0 if none does.
pub fn Interference.worst(self, start: Micros, end: Micros) -> Chance {
  // However many spells there are, it only pays for a search and for the time that it asks about.
  claim if start <= end { cost.steps() <= 200 + 2 * (end - start) }

  var worst: Chance = 0
  for spell in @spells[@over_by.partition_point(time => time <= start)..] {
    if spell.from >= end { break }
    if spell.until > start { worst = max(worst, spell.loss) }
  }

  worst
}
