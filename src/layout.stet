// Where each of a chain's queues is in its list of them.
//
// They lie along a round trip, from the last site back to 0 and then outward again. Wherever two of
// them tie, the later one goes first.
import ./plan { HopCount, Leg }

pub fn queue_index(leg: Leg, hop_count: HopCount) -> Int {
  if leg.direction is :outward { hop_count + leg.hop } else { hop_count - 1 - leg.hop }
}

// The reverse of `queue_index`, for building the list.
pub fn leg_at(index: Size, hop_count: HopCount) -> Leg {
  proved require index < 2 * hop_count
  claim queue_index(result, hop_count) == index

  if index < hop_count {
    Leg { hop: hop_count - 1 - index, direction: :back }
  } else {
    Leg { hop: index - hop_count, direction: :outward }
  }
}

// Returns the index that follows all of the back queues.
pub fn first_outward(hop_count: HopCount) -> Size { hop_count }
