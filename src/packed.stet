// An array of numbers that each take the same few bits, and are read where they lie.
//
// Saved as one byte for the width, and then the numbers, lowest bit first, padded to a whole byte.
import cursor { Cursor }
import cursor/low_bits
import ./damage { Damage }

part proofs/packed

must not panic

type Width = Int where 0 <= it <= 32

pub type Packed { pub readonly size: u32, width: Width, bytes: List<u8> }
  where bytes.size == byte_count(size, width)

fn byte_count(size: u32, width: Width) -> Size { (Int(size) * width + 7) / 8 }

// The numbers that the bits stand for.
pub spec fn Packed.numbers(self) -> [u32] {
  claim result.size == @size

  range_list(0, @size).map(index => field(@bytes, @width, index))
}

spec fn field(bytes: [u8], width: Width, index: Int) -> u32 {
  u32(low_bits.number_at(bytes, index * width, width))
}

// Uses as many bits as the largest number needs, which is none if they're all 0.
pub fn Packed.of(numbers: [u32]) -> Packed {
  require numbers.size <= u32.max_value()
  claim result.numbers() == numbers

  width: Width = u64(numbers.max() else 0).bit_width()
  size = u32(numbers.size)

  // The eight spare bytes let even the last number be written as part of a whole word.
  var bytes = List.filled(byte_count(size, width) + 8, u8(0))
  for index, number in numbers {
    // The bits ahead are still 0, so a number can be written by turning its bits on.
    invariant is_clear_from(bytes, index * width)
    invariant every done in 0..index { field(bytes, width, done) == numbers[done] }

    spec before = bytes
    set_bits(edit bytes, index * width, number)
    proof field_is_added(before, bytes, index * width, width, number)
    prove every done in 0..index { field(bytes, width, done) == field(before, width, done) } by {
      field_is_kept(before, bytes, width, done, index)
    }
  }

  spec padded = bytes
  bytes.truncate(byte_count(size, width))
  prove every index in 0..size { field(bytes, width, index) == field(padded, width, index) }

  Packed { size, width, bytes }
}

// Turns on the number's bits, with the lowest at `start`.
inline fn set_bits(edit bytes: [u8], start: Size, number: u32) {
  require start / 8 + 8 <= bytes.size
  claim has_bits_set(old bytes, bytes, start, number)

  word = bytes.load_le64(start / 8) | (u64(number) << (start % 8))
  bytes.store_le64(start / 8, word)
  proof store_sets_bits(old bytes, bytes, start, number, word)
}

pub fn Packed.get(self, index: u32) -> u32 {
  require index < @size
  claim result == @numbers()[index]

  spec start = Int(index) * @width
  proof low_bits.buffer_has_number(
    low_bits.peek_at(@bytes, start),
    @bytes,
    start,
    64 - (start & 7),
    @width,
  )
  u32(low_bits.peek_at(@bytes, Int(index) * @width) & ((u64(1) << @width) - 1))
}

pub spec fn Packed.saved(self) -> [u8] { [u8(@width)] + @bytes }

pub fn Packed.write(self, edit output: List<u8>) {
  claim output == old output + @saved()

  output.push(u8(@width))
  output.extend(@bytes)
}

pub fn Packed.read(edit input: Cursor, size: u32) -> Packed fails Damage {
  claim if succeeds { result.size == size }
  claim every packed: Packed {
    if packed.size == size and (old input.rest).starts_with(packed.saved()) {
      succeeds and result == packed and old input.rest == packed.saved() + input.rest
    }
  }

  first = input.u8() catch _ { fail :truncated }
  width = Width.of(first) else fail :bad_width
  bytes = input.bytes(byte_count(size, width)) catch _ { fail :truncated }
  Packed { size, width, bytes }
}
