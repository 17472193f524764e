// A set of the numbers from 0 to 255, for finding an occupied bucket without looking at each.

pub type ByteSet { words: [u64; 4] }

pub fn ByteSet.new() -> ByteSet { ByteSet { words: [0; 4] } }

pub fn ByteSet.add(edit self, byte: u8) { @words[byte / 64] |= bit_of(byte) }

pub fn ByteSet.remove(edit self, byte: u8) { @words[byte / 64] &= ~bit_of(byte) }

pub fn ByteSet.highest(self) -> u8? {
  word = try @words.find_last_where(bits => bits != 0)
  u8(word * 64 + Int(@words[word].bit_width()) - 1)
}

// Returns the first member from `start` upward, carrying on from 0 after 255.
pub fn ByteSet.first_around_from(self, start: u8) -> u8? {
  var word = Int(start / 64), bits = @words[start / 64] & ~(bit_of(start) - 1)

  // The fifth pass is for the members of the first word that are below start.
  for _ in 0..5 {
    if bits != 0 { return u8(word * 64 + Int(bits.trailing_zeros())) }
    word = (word + 1) % 4
    bits = @words[word]
  }

  none
}

fn bit_of(byte: u8) -> u64 { u64(1) << (byte % 64) }
