// Why writing one number leaves the others as they were.
part of packed

spec fn is_clear_from(bytes: [u8], start: Int) -> Bool {
  every at in start..8 * bytes.size { low_bits.bit_at(bytes, at) == 0 }
}

// Whether the only change is that the number's bits were turned on, with the lowest at `start`.
spec fn has_bits_set(before: [u8], after: [u8], start: Int, number: u32) -> Bool {
  after.size == before.size and every at in 0..8 * after.size {
    low_bits.bit_at(after, at)
      == if is_set(number, at - start) { 1 } else { low_bits.bit_at(before, at) }
  }
}

spec fn is_set(number: u32, place: Int) -> Bool { 0 <= place < 32 and has_bit(u64(number), place) }

proof fn store_sets_bits(before: [u8], after: [u8], start: Size, number: u32, word: u64) {
  spec first = start / 8

  require after.size == before.size, has_le64(after, first, word)
  require word == before.load_le64(first) | (u64(number) <<% (start % 8))
  require every at in 0..after.size { first <= at < first + 8 or after[at] == before[at] }

  claim has_bits_set(before, after, start, number)

  low_bits.load_matches(before, first)
  low_bits.stored_word_matches(word, after, first)
}

proof fn field_is_added(before: [u8], after: [u8], start: Int, width: Width, number: u32) {
  require 0 <= start, start + width <= 8 * after.size, number < 1 << width
  require is_clear_from(before, start), has_bits_set(before, after, start, number)
  claim is_clear_from(after, start + width)
  claim low_bits.number_at(after, start, width) == number

  prove every place in width..32 { not has_bit(u64(number), place) }

  low_bits.field_is_number(u64(number), after, start, 0, width)
}

proof fn field_is_kept(before: [u8], after: [u8], width: Width, index: Int, count: Int) {
  require 0 <= index < count
  require every at in 0..count * width { low_bits.bit_at(after, at) == low_bits.bit_at(before, at) }
  claim field(after, width, index) == field(before, width, index)
}
