// Finds the key presses in a live stream of MIDI 1.0 bytes.

import ./keys { Key }
import ./messages { is_note_on, key_pressed, presses_after, since_status }

// A key that went down, and when it did on the caller's clock.
pub data Press { key: Key, time: Duration }

// Only a note-on's data bytes matter, so those of any other message are skipped without being
// counted. That also skips system exclusive data, and a message whose start was missed.
type State = skipping | before_key | before_velocity(Key)

// Remembers its place in a message, which may be split over several reads.
pub type Reader {
  pub readonly channels: u16,
  state: State = :skipping,
  // Every byte so far. Only claims use this, and it isn't stored.
  pub readonly stream: ProofOnly<List<u8>> = proof_only([]),
}
  claim @state.fits(since_status(@stream), @channels)

spec fn State.fits(self, run: [u8], channels: u16) -> Bool {
  is_wanted = run.size > 0 and is_note_on(run[0], channels)
  match self {
    :skipping => not is_wanted
    :before_key => is_wanted and run.size % 2 == 1
    :before_velocity(key) => is_wanted and run.size % 2 == 0 and key == run[run.size - 1]
  }
}

// The presses that these bytes would complete, if they came next.
pub spec fn Reader.would_read(self, bytes: [u8], time: Duration) -> [Press] {
  presses_after(@stream, bytes, @channels, time)
}

// Bit n of `channels` says whether to listen to the channel that a piano's panel calls n + 1.
pub fn Reader.new(channels: u16) -> Reader { Reader { channels } }

// Returns the presses that these bytes complete.
pub fn Reader.read(edit self, bytes: [u8], time: Duration) -> List<Press> {
  claim result == (old self).would_read(bytes, time)
  claim @stream == old @stream + bytes and @channels == old @channels

  var presses = List<Press>()
  for index, byte in bytes {
    invariant @stream == old @stream + bytes[..index] and @channels == old @channels

    if @read_byte(byte) is some(key) { presses.push(Press { key, time }) }
  }

  presses
}

fn Reader.read_byte(edit self, byte: u8) -> Key? {
  claim result == key_pressed(old @stream, byte, @channels)
  claim @stream == old @stream + [byte] and @channels == old @channels

  @stream = proof_only(@stream + [byte])

  // A real-time byte, such as a clock tick, may come in the middle of any message.
  if byte >= 0xf8 { return none }

  if byte >= 0x80 {
    is_wanted = byte is 0x90..=0x9f and ((@channels >> (byte - 0x90)) & 1) == 1
    @state = if is_wanted { :before_key } else { :skipping }
    return none
  }

  match @state {
    :skipping => {}
    :before_key => @state = :before_velocity(Key(byte))
    :before_velocity(key) => {
      // The next note-on may leave out its status byte, and a velocity of 0 means a release.
      @state = :before_key
      if byte > 0 { return key }
    }
  }

  none
}
