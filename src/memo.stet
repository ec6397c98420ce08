// A table of answers that have been worked out, by a key of 63 bits. The search asks millions of
// times, and this takes one probe where a Map takes two.

// A key is stored with one added, so that 0 is a free slot.
data Slot { key: u64 = 0, value: u64 = 0 }

// The number of slots is a power of two, and at least half of them are free.
pub type Memo { slots: List<Slot>, count: Int = 0 }

pub fn Memo.new() -> Memo { Memo { slots: List.filled(256, Slot {}) } }

// Makes a key or a value of two numbers.
pub inline fn pack(high: u32, low: u32) -> u64 { (u64(high) << 32) | low }

pub inline fn unpack(both: u64) -> (u32, u32) { (u32(both >> 32), u32.wrap(both)) }

// Returns the key's value, and first stores what `make` gives if there's none.
pub inline fn Memo.get_or_make(edit self, key: u64, make: fn() -> u64) -> u64 {
  at = @position(key + 1)
  if @slots[at].key != 0 { return @slots[at].value }

  value = make()
  @slots[at] = Slot { key: key + 1, value }
  @count += 1
  if 2 * @count > @slots.size { @grow() }
  value
}

fn Memo.grow(edit self) {
  for slot in replace(edit @slots, List.filled(4 * @slots.size, Slot {})) {
    if slot.key != 0 { @slots[@position(slot.key)] = slot }
  }
}

inline fn Memo.position(self, stored: u64) -> Int {
  var at = Int((stored *% 0x9e37_79b9_7f4a_7c15).mul_high(u64(@slots.size)))
  while @slots[at].key != stored and @slots[at].key != 0 { at = (at + 1) & (@slots.size - 1) }
  at
}

// Adds a word to a hash. The result can be a key.
pub inline fn mix(hash: u64, word: u64) -> u64 {
  factor: u64 = 0xd6e8_feb8_6659_fd93
  (((hash ^ word) *% factor) ^ (hash ^ word).mul_high(factor)) >> 1
}
