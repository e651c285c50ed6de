// Finds the key presses in a live stream of MIDI 1.0 bytes.

import ./keys { Key }

// A key that went down, and when it did on the caller's clock.
pub data Press { key: Key, time: Duration }

// Only a note-on's data bytes matter, so those of any other message are skipped without being
// counted. That also skips system exclusive data, and a message whose start was missed.
type State = skipping | before_key | before_velocity(Key)

// Remembers its place in a message, which may be split over several reads.
pub type Reader { channels: u16, state: State = :skipping }

// Bit n of `channels` says whether to listen to the channel that a piano's panel calls n + 1.
pub fn Reader.new(channels: u16) -> Reader { Reader { channels } }

// Returns the presses that these bytes complete.
pub fn Reader.read(edit self, bytes: [u8], time: Duration) -> List<Press> {
  var presses = List<Press>()
  for byte in bytes {
    if @read_byte(byte) is some(key) { presses.push(Press { key, time }) }
  }

  presses
}

// Returns what `read` would, for claims to refer to.
pub fn Reader.would_read(self, bytes: [u8], time: Duration) -> List<Press> {
  var reader = copy self
  reader.read(bytes, time)
}

fn Reader.read_byte(edit self, byte: u8) -> Key? {
  // A real-time byte, such as a clock tick, may come in the middle of any message.
  if byte >= 0xf8 { return none }

  if byte >= 0x80 {
    is_wanted = byte is 0x90..=0x9f and ((@channels >> (byte - 0x90)) & 1) == 1
    @state = if is_wanted { :before_key } else { :skipping }
    return none
  }

  match @state {
    :skipping => {}
    :before_key => @state = :before_velocity(Key(byte))
    :before_velocity(key) => {
      // The next note-on may leave out its status byte, and a velocity of 0 means a release.
      @state = :before_key
      if byte > 0 { return key }
    }
  }

  none
}
