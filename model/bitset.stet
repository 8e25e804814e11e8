// Lists of bits that are packed in words. Bit i is bit i % 64 of word i / 64.

part proofs/bitset

import masks

pub spec fn bit_at(words: [u64], index: Int) -> Bool {
  0 <= index < 64 * words.size and has_bit(words[index / 64], index % 64)
}

pub inline fn set_bit(edit words: [u64], index: Size) {
  claim every other in 0..64 * words.size {
    bit_at(words, other) == (other == index or bit_at(old words, other))
  }

  words[index / 64] |= u64(1) << (index % 64)
}

pub inline fn clear_bit(edit words: [u64], index: Size) {
  claim every other in 0..64 * words.size {
    bit_at(words, other) == (other != index and bit_at(old words, other))
  }

  words[index / 64] &= ~(u64(1) << (index % 64))
}

pub inline fn is_set(words: [u64], index: Int) -> Bool {
  claim result == bit_at(words, index)

  0 <= index < 64 * words.size and (words[index / 64] >> (index % 64)) & 1 == 1
}

// A byte for each bit, which is 255 or 0.
pub inline fn unpacked(word: u64) -> [u8; 64] {
  claim every bit in 0..64 {
    result[bit] == if has_bit(word, bit) { 255 } else { 0 }
  }

  var bytes = [u8(0); 64]
  for bit in 0..64 {
    bytes[bit] = if (word >> bit) & 1 == 1 { 255 } else { 0 }
  }

  bytes
}

// A bit for each of the first 64 words that isn't 0.
pub inline fn nonzero_words(words: [u64]) -> u64 {
  claim every k in 0..64 { has_bit(result, k) == (k < words.size and words[k] != 0) }

  if words.size >= 64 { return masks.bitmask_x64(index => words[index] != 0) }

  var found: u64 = 0
  for index, word in words { found |= u64(Int(word != 0)) << index }

  found
}

pub inline fn bits_between(word: u64, from: Int, to: Int) -> u64 {
  claim every k in 0..64 { has_bit(result, k) == (from <= k < to and has_bit(word, k)) }

  word & low_bits(to) & ~low_bits(from)
}

pub fn low_bits(count: Int) -> u64 {
  require 0 <= count <= 64

  if count == 64 { u64.max_value() } else { (u64(1) << count) - 1 }
}
