// The piano's keys, and sets of them.

// A MIDI note number. Middle C is 60.
pub type Key = u8 where it <= 127

// A set of keys that needs no memory of its own, so that a guess is cheap to copy and compare.
pub type KeySet { low: u64 = 0, high: u64 = 0 }

pub const no_keys: KeySet = KeySet {}

pub fn KeySet.has(self, key: Key) -> Bool {
  (if key < 64 { @low & bit(key) } else { @high & bit(key - 64) }) != 0
}

pub fn KeySet.plus(self, key: Key) -> KeySet {
  claim every other: Key { result.has(other) == (other == key or @has(other)) }

  if key < 64 { return KeySet { ..self, low: @low | bit(key) } }
  KeySet { ..self, high: @high | bit(key - 64) }
}

pub fn KeySet.minus(self, key: Key) -> KeySet {
  claim every other: Key { result.has(other) == (other != key and @has(other)) }

  if key < 64 { return KeySet { ..self, low: @low & ~bit(key) } }
  KeySet { ..self, high: @high & ~bit(key - 64) }
}

pub fn KeySet.is_empty(self) -> Bool {
  claim result == every number in 0..128 { not @has(Key(number)) } by bits

  @low == 0 and @high == 0
}

pub fn KeySet.count(self) -> Int { Int(@low.count_ones()) + Int(@high.count_ones()) }

// Returns the keys from the lowest to the highest.
pub fn KeySet.list(self) -> List<Key> {
  claim every key: Key { result.has(key) == @has(key) }
  claim every index, key in result {
    every lower in result[..index] { lower < key }
  }

  var keys = List<Key>()
  for number in 0..128 {
    invariant every key: Key { keys.has(key) == (key < number and @has(key)) }

    if @has(Key(number)) { keys.push(Key(number)) }
  }

  keys
}

fn bit(position: u8) -> u64 {
  require position < 64

  u64(1) << position
}
