// Who has the air. A hop has to book its channel for each transmission.
import ./frames { Micros }
import ./plan { Channel, max_channel }

// A transmission has its channel from `start` until just before `end`.
pub data Booking { channel: Channel, start: Micros, end: Micros }

pub type Channels {
  pub readonly free_from: [Micros; max_channel + 1] = [0; max_channel + 1],
  pub readonly history: ProofOnly<List<Booking>> = proof_only([]),
}
  claim every booking in @history { booking.end <= @free_from[booking.channel] }
  // Of any two transmissions that a channel ever had, one ended before the other began.
  claim every j in 0..@history.size {
    every i in 0..j {
      if @history[i].channel == @history[j].channel { @history[i].end <= @history[j].start }
    }
  }

pub fn Channels.new() -> Channels { Channels {} }

pub fn Channels.is_free(self, channel: Channel, now: Micros) -> Bool { @free_from[channel] <= now }

pub fn Channels.book(edit self, channel: Channel, start: Micros, end: Micros) {
  proved require @is_free(channel, start), start < end

  @free_from[channel] = end
  @history = proof_only(@history + [Booking { channel, start, end }])
}
