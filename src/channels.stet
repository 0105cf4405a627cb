// Who has the air. A hop has to book its channel for each transmission.
import ./frames { Micros }
import ./plan { Channel, max_channel }

pub type Channels { free_from: [Micros; max_channel + 1] = [0; max_channel + 1] }

pub fn Channels.new() -> Channels { Channels {} }

pub fn Channels.is_free(self, channel: Channel, now: Micros) -> Bool { @free_from[channel] <= now }

pub fn Channels.book(edit self, channel: Channel, start: Micros, end: Micros) {
  require @is_free(channel, start), start < end

  @free_from[channel] = end
}
