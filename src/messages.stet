// Which bytes of a MIDI 1.0 stream are key presses. Only claims use this, and it's worded in terms
// of the whole stream, so that it shares nothing with the reader's states.

import ./keys { Key }
import ./midi { Press }

// Returns the stream's last status byte, if it has had one, and the data bytes since. Real-time
// bytes, from 0xf8 up, don't count as either.
pub spec fn since_status(stream: [u8]) -> [u8] {
  claim every byte in result[min(1, result.size)..] { byte < 0x80 }

  last = stream.last() else return []
  before = since_status(stream[..stream.size - 1])
  if last >= 0xf8 { before } else if last >= 0x80 { [last] } else { before + [last] }
}

// Whether this is the status byte of a note-on, on one of the channels whose bits are set.
pub spec fn is_note_on(status: u8, channels: u16) -> Bool {
  0x90 <= status <= 0x9f and ((channels >> (status - 0x90)) & 1) == 1
}

// Returns the key that `byte` presses, if it comes after `earlier`. A note-on's data bytes are in
// pairs of a key and a velocity, and a velocity of 0 is a release.
pub spec fn key_pressed(earlier: [u8], byte: u8, channels: u16) -> Key? {
  run = since_status(earlier)
  is_velocity = byte < 0x80 and run.size >= 2 and run.size % 2 == 0
  if is_velocity and byte > 0 and is_note_on(run[0], channels) {
    Key.of(run[run.size - 1])
  } else {
    none
  }
}

// Returns the presses that `bytes` complete, if they come at `time` and after `earlier`.
pub spec fn presses_after(earlier: [u8], bytes: [u8], channels: u16, time: Duration) -> [Press] {
  claim every press in result { press.time == time }

  last = bytes.last() else return []
  rest = bytes[..bytes.size - 1]
  before = presses_after(earlier, rest, channels, time)
  key = key_pressed(earlier + rest, last, channels) else return before
  before + [Press { key, time }]
}

// Nothing that the piano sent before can hide a note-on.
pub proof fn a_note_on_is_heard(
  earlier: [u8],
  status: u8,
  press: Press,
  velocity: u8,
  channels: u16,
) {
  require is_note_on(status, channels), 0 < velocity < 0x80
  claim presses_after(earlier, [status, press.key, velocity], channels, press.time) == [press]
}

// A note-off, a pedal or a message on another channel is never taken for a press.
pub proof fn nothing_else_is_heard(earlier: [u8], message: [u8], channels: u16, time: Duration) {
  require message.size > 0 and 0x80 <= message[0] < 0xf8
  require every byte in message { not is_note_on(byte, channels) }
  claim presses_after(earlier, message, channels, time) == []
  claim since_status(earlier + message).first() is some(status) and not is_note_on(status, channels)

  if message.size > 1 {
    nothing_else_is_heard(earlier, message[..message.size - 1], channels, time)
  }
}

pub proof fn splitting_changes_no_press(
  earlier: [u8],
  first: [u8],
  rest: [u8],
  channels: u16,
  time: Duration,
) {
  claim presses_after(earlier, first + rest, channels, time)
    == presses_after(earlier, first, channels, time)
      + presses_after(earlier + first, rest, channels, time)
}
