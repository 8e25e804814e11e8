// Facts about counting and shifting bits.

part of bitset

pub proof fn shifted_count(from: Int, to: Int, shift: Int, f: fn(Int) -> Bool, g: fn(Int) -> Bool) {
  require every i in from..to { f(i) == g(i + shift) }
  decreases max(to - from, 0)
  claim range_list(from, to).count(f) == range_list(from + shift, to + shift).count(g)

  if from < to { shifted_count(from, to - 1, shift, f, g) }
}

pub proof fn counting_bits(word: u64) {
  claim word.count_ones() == range_list(0, 64).count(bit => has_bit(word, bit))
}

pub proof fn counting_words(words: [u64], end: Int) {
  require 0 <= end <= words.size
  claim words[..end].sum(word => word.count_ones())
    == range_list(0, 64 * end).count(i => bit_at(words, i))

  if end > 0 {
    word = words[end - 1]
    counting_words(words, end - 1)
    counting_bits(word)
    shifted_count(0, 64, 64 * (end - 1), bit => has_bit(word, bit), i => bit_at(words, i))
  }
}

pub proof fn shifting(word: u64, shift: Int) {
  require 0 <= shift < 64
  claim every k in 0..64 { has_bit(word >> shift, k) == has_bit(word, shift + k) }
  claim (word >> shift).bit_width() + shift <= 64
}
