// Why counts that are made from words and strips are counts of pixels.

part of mask

pub proof fn counting_strips(mask: Mask, start: Int, end: Int) {
  require 0 <= start <= end <= mask.strips.size
  claim mask.strips[start..end].sum(strip => strip.count)
    == mask.count_between(start * pixels_in_strip, end * pixels_in_strip)

  if start < end {
    (origin, words) = ((end - 1) * pixels_in_strip, mask.strips[end - 1].words)
    counting_strips(mask, start, end - 1)
    bitset.shifted_count(0, pixels_in_strip, origin, i => bit_at(words, i), i => mask.has(i))
  }
}

proof fn counting_part_of_a_word(mask: Mask, part: u64, origin: Int, from: Int, to: Int) {
  require origin <= from <= to <= origin + 64
  require every k in 0..64 {
    has_bit(part, k) == (from <= origin + k < to and mask.has(origin + k))
  }

  claim part.count_ones() == mask.count_between(from, to)

  bitset.counting_bits(part)
  range_list_join(0, from - origin, to - origin)
  range_list_join(0, to - origin, 64)
  prove range_list(0, from - origin).count(k => has_bit(part, k)) == 0
  prove range_list(to - origin, 64).count(k => has_bit(part, k)) == 0
  bitset.shifted_count(from - origin, to - origin, origin, k => has_bit(part, k), i => mask.has(i))
}
