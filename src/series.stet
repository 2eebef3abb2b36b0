// Saves numbers that are often the same as the one before, or close to it. In the order of the
// forest of fathers, surnames come in long runs, and so do the ids of siblings.
//
// Saved as three packed arrays:
//
//   flags   for each number, 1 if it's near the one before it, or near 0 if it's the first
//   near    the differences of those that are, with 0, -1, 1, -2… written as 0, 1, 2, 3…
//   far     the other numbers, whole
import cursor { Cursor }
import ./damage { Damage }
import ./packed { Packed }

pub fn write(numbers: [u32], edit output: List<u8>) {
  steps = List.filled_by(
    numbers.size,
    at => to_step(numbers[at], if at == 0 { 0 } else { numbers[at - 1] }),
  )
  limit = best_limit(steps, u64(numbers.max() else 0).bit_width())

  var flags = List<u32>(), near = List<u32>(), far = List<u32>()
  for at, step in steps {
    flags.push(u32(Int(step < limit)))
    if step < limit { near.push(step) } else { far.push(numbers[at]) }
  }

  Packed.of(flags).write(edit output)
  Packed.of(near).write(edit output)
  Packed.of(far).write(edit output)
}

pub fn read(edit input: Cursor, size: u32) -> List<u32> fails Damage {
  flags = Packed.read(edit input, size)
  var near_size = u32(0)
  for at in u32(0)..size { near_size += u32(Int(flags.get(at) == 1)) }
  near = Packed.read(edit input, near_size)
  far = Packed.read(edit input, size - near_size)

  var numbers = List.filled(size, u32(0)), near_used = u32(0), previous = u32(0)
  for at in u32(0)..size {
    if flags.get(at) == 1 {
      previous = from_step(near.get(near_used), previous)
      near_used += 1
    } else {
      previous = far.get(at - near_used)
    }

    numbers[at] = previous
  }

  numbers
}

// Returns the limit on a near step that saves the most bits, which is 0 if none pays for the flags.
fn best_limit(steps: [u32], far_width: Int) -> Int {
  var by_width = [0; 33]
  for step in steps { by_width[u64(step).bit_width()] += 1 }

  var limit = 0, most_saved = steps.size, near_size = 0
  for width in 0..far_width {
    near_size += by_width[width]
    saved = near_size * (far_width - width)
    if saved > most_saved { (limit, most_saved) = (1 << width, saved) }
  }

  limit
}

// The subtraction wraps, so that any two numbers have a step between them.
fn to_step(number: u32, previous: u32) -> u32 {
  claim from_step(result, previous) == number by bits

  up = number -% previous
  if up < 1 << 31 { up << 1 } else { ~(up <<% 1) }
}

fn from_step(step: u32, previous: u32) -> u32 {
  previous +% if step & 1 == 0 { step >> 1 } else { ~(step >> 1) }
}
