fn pressed(bytes: [u8], channels: u16 = 0xffff) -> List<Key> {
  var reader = Reader.new(channels)
  reader.read(bytes, 0s).map(press => press.key)
}

test "a release is no press, in either of its forms" {
  expect pressed([0x90, 60, 80, 0x80, 60, 64, 0x90, 62, 80, 0x90, 62, 0]) == [60, 62]
}

test "running status carries on until another status" {
  expect pressed([0x90, 60, 80, 64, 80, 60, 0, 67, 1, 0xb0, 64, 127, 64, 1]) == [60, 64, 67]
}

test "real-time bytes may come anywhere" {
  expect pressed([0xfe, 0x90, 0xf8, 60, 0xfe, 80, 0xf8, 62, 80]) == [60, 62]
}

test "system messages are skipped, and end running status" {
  expect pressed([0x90, 60, 80, 0xf0, 0x43, 61, 80, 0xf7, 62, 80, 0x90, 64, 80]) == [60, 64]
  expect pressed([0x90, 60, 80, 0xf2, 1, 2, 62, 80]) == [60]
}

test "a message that lacks its start or its end is dropped" {
  expect pressed([60, 80, 0x90, 62, 0x90, 64, 80]) == [64]
}

test "only the chosen channels are heard" {
  expect pressed([0x90, 60, 80, 0x99, 37, 80, 38, 80, 0x9f, 62, 80], 0x8001) == [60, 62]
}

type Data = u8 where it < 128
type Message = on(Data, Data) | off(Data) | pedal(Data) | program(Data) | exclusive(List<Data>)

test "presses are found among other messages, however they're split" (
  messages: List<Message>,
  cut: u8,
) {
  var bytes = List<u8>(), expected = List<Key>()
  for message in messages {
    match message {
      :on(key, velocity) => {
        bytes.extend([0x93, key, velocity])
        if velocity > 0 { expected.push(Key(key)) }
      }
      :off(key) => bytes.extend([0x83, key, 64])
      :pedal(depth) => bytes.extend([0xb3, 64, depth])
      :program(number) => bytes.extend([0xc3, number])
      :exclusive(body) => {
        bytes.push(0xf0)
        for byte in body { bytes.push(byte) }
        bytes.push(0xf7)
      }
    }
  }

  var reader = Reader.new(0xffff), found = List<Press>()
  for chunk in bytes.chunks(Int(cut) % 5 + 1) { found.append(reader.read(chunk, 0s)) }
  expect found.map(press => press.key) == expected
}
