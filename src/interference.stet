// Finds the interference that a transmission meets on one channel. A long test may have thousands
// of spells, which can overlap, so they're flattened into a timeline that a lookup can search.
import ./frames { Micros, Timestamp }
import ./plan { Chance, Spell }

// From this time until the next stretch, the worst spell has this loss.
type Stretch { from: Timestamp, loss: Chance }

pub type Interference { timeline: List<Stretch> }
  claim every i in 1..@timeline.size { @timeline[i - 1].from < @timeline[i].from }

pub fn Interference.new(take spells: List<Spell>) -> Interference {
  var edges = spells.flat_map(spell => [spell.from, spell.until]).sorted()
  edges.dedup()
  spells.sort_by(spell => -spell.from)

  var timeline = List<Stretch>(), begun = Heap<Spell>()
  for from in edges {
    while spells.last()?.from == from and spells.pop() is some(spell) {
      begun.push(spell, is_worse)
    }

    while begun.peek() is some(spell) and spell.until <= from { begun.pop(is_worse) }
    timeline.push(Stretch { from, loss: begun.peek()?.loss else 0 })
  }

  Interference { timeline }
}

fn is_worse(a: Spell, b: Spell) -> Bool { a.loss > b.loss }

// Returns the loss of the worst spell that overlaps a transmission, or 0 if none does.
pub fn Interference.worst(self, start: Micros, end: Micros) -> Chance {
  next = @timeline.partition_point(stretch => stretch.from <= start)
  var worst: Chance = @timeline[..next].last()?.loss else 0
  for stretch in @timeline[next..] {
    if stretch.from >= end { break }
    worst = max(worst, stretch.loss)
  }

  worst
}
