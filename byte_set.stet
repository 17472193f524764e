// A set of the numbers from 0 to 255, for finding an occupied bucket without looking at each.

pub type ByteSet { words: [u64; 4] }

pub spec fn ByteSet.has(self, byte: Int) -> Bool {
  opaque

  0 <= byte < 256 and has_bit(@words[byte / 64], byte % 64)
}

pub fn ByteSet.new() -> ByteSet {
  claim every byte in 0..256 { not result.has(byte) }

  ByteSet { words: [0; 4] }
}

pub fn ByteSet.add(edit self, byte: u8) {
  claim every other in 0..256 { @has(other) == (other == byte or (old self).has(other)) }

  @words[byte / 64] |= bit_of(byte)
}

pub fn ByteSet.remove(edit self, byte: u8) {
  claim every other in 0..256 { @has(other) == (other != byte and (old self).has(other)) }

  @words[byte / 64] &= ~bit_of(byte)
}

pub fn ByteSet.highest(self) -> u8? {
  claim if result is some(found) { @has(found) }
  claim every byte in 0..256 {
    if @has(byte) { result is some(found) and byte <= found }
  }

  word = try @words.find_last_where(bits => bits != 0)
  u8(word * 64 + Int(@words[word].bit_width()) - 1)
}

// Returns the first member from `start` upward, carrying on from 0 after 255.
pub fn ByteSet.first_around_from(self, start: u8) -> u8? {
  claim if result is some(found) { @has(found) }
  claim every byte: u8 {
    if @has(byte) { result is some(found) and found -% start <= byte -% start }
  }

  var word = Int(start / 64), bits = @words[start / 64] & ~(bit_of(start) - 1)

  // The fifth pass is for the members of the first word that are below start.
  for _pass in 0..5 {
    invariant word == (start / 64 + _pass) % 4 and bits & @words[word] == bits
    invariant every byte: u8 {
      if @has(byte) {
        ahead = Int(byte -% start) + start % 64
        ahead >= _pass * 64 and (ahead >= _pass * 64 + 64 or has_bit(bits, byte % 64))
      }
    }

    invariant every bit in 0..64 {
      if _pass == 0 and has_bit(bits, bit) { bit >= start % 64 }
    }

    if bits != 0 { return u8(word * 64 + Int(bits.trailing_zeros())) }
    word = (word + 1) % 4
    bits = @words[word]
  }

  none
}

fn bit_of(byte: u8) -> u64 { u64(1) << (byte % 64) }
