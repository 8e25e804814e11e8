// Why counts that are made from words and strips are counts of pixels.

part of mask

proof fn shifted_count(from: Int, to: Int, shift: Int, f: fn(Int) -> Bool, g: fn(Int) -> Bool) {
  require every i in from..to { f(i) == g(i + shift) }
  decreases max(to - from, 0)
  claim range_list(from, to).count(f) == range_list(from + shift, to + shift).count(g)

  if from < to { shifted_count(from, to - 1, shift, f, g) }
}

proof fn counting_bits(word: u64) {
  claim word.count_ones() == range_list(0, 64).count(bit => has_bit(word, bit))
}

proof fn counting_words(words: [u64], end: Int) {
  require 0 <= end <= words.size
  claim words[..end].sum(word => word.count_ones())
    == range_list(0, 64 * end).count(i => bit_at(words, i))

  if end > 0 {
    word = words[end - 1]
    counting_words(words, end - 1)
    counting_bits(word)
    shifted_count(0, 64, 64 * (end - 1), bit => has_bit(word, bit), i => bit_at(words, i))
  }
}

proof fn counting_strips(mask: Mask, start: Int, end: Int) {
  require 0 <= start <= end <= mask.strips.size
  claim mask.strips[start..end].sum(strip => strip.count)
    == mask.count_between(start * pixels_in_strip, end * pixels_in_strip)

  if start < end {
    (origin, words) = ((end - 1) * pixels_in_strip, mask.strips[end - 1].words)
    counting_strips(mask, start, end - 1)
    shifted_count(0, pixels_in_strip, origin, i => bit_at(words, i), i => mask.has(i))
  }
}

proof fn counting_part_of_a_word(mask: Mask, part: u64, origin: Int, from: Int, to: Int) {
  require origin <= from <= to <= origin + 64
  require every k in 0..64 {
    has_bit(part, k) == (from <= origin + k < to and mask.has(origin + k))
  }

  claim part.count_ones() == mask.count_between(from, to)

  counting_bits(part)
  range_list_join(0, from - origin, to - origin)
  range_list_join(0, to - origin, 64)
  prove range_list(0, from - origin).count(k => has_bit(part, k)) == 0
  prove range_list(to - origin, 64).count(k => has_bit(part, k)) == 0
  shifted_count(from - origin, to - origin, origin, k => has_bit(part, k), i => mask.has(i))
}
