// An array of numbers that each take the same few bits, and are read where they lie.
//
// Saved as one byte for the width, and then the numbers, lowest bit first, padded to a whole byte.
import cursor { Cursor }
import cursor/low_bits
import ./damage { Damage }

must not panic

type Width = Int where 0 <= it <= 32

pub type Packed { pub readonly size: u32, width: Width, bytes: List<u8> }
  where bytes.size == byte_count(size, width)

fn byte_count(size: u32, width: Width) -> Size { (Int(size) * width + 7) / 8 }

// Uses as many bits as the largest number needs, which is none if they're all 0.
pub fn Packed.of(numbers: [u32]) -> Packed {
  require numbers.size <= u32.max_value()

  width: Width = u64(numbers.max() else 0).bit_width()
  size = u32(numbers.size)

  // The eight spare bytes let even the last number be written as part of a whole word.
  var bytes = List.filled(byte_count(size, width) + 8, u8(0))
  for index, number in numbers {
    bit = index * width
    bytes.store_le64(bit / 8, bytes.load_le64(bit / 8) | (u64(number) << (bit % 8)))
  }

  bytes.truncate(byte_count(size, width))
  Packed { size, width, bytes }
}

pub fn Packed.get(self, index: u32) -> u32 {
  require index < @size

  u32(low_bits.peek_at(@bytes, Int(index) * @width) & ((u64(1) << @width) - 1))
}

pub fn Packed.write(self, edit output: List<u8>) {
  output.push(u8(@width))
  output.extend(@bytes)
}

pub fn Packed.read(edit input: Cursor, size: u32) -> Packed fails Damage {
  first = input.u8() catch _ { fail :truncated }
  width = Width.of(first) else fail :bad_width
  bytes = input.bytes(byte_count(size, width)) catch _ { fail :truncated }
  Packed { size, width, bytes }
}
