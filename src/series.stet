// Saves numbers that are often the same as the one before, or close to it. In the order of the
// forest of fathers, surnames come in long runs, and so do the ids of siblings.
//
// Saved as three packed arrays:
//
//   flags   for each number, 1 if it's near the one before it, or near 0 if it's the first
//   near    the differences of those that are, with 0, -1, 1, -2… written as 0, 1, 2, 3…
//   far     the other numbers, whole
import cursor { Cursor }
import ./damage { Damage }
import ./packed { Packed }

part proofs/series

type Series { flags: Packed, near: Packed, far: Packed }

fn Series.of(numbers: [u32]) -> Series {
  require numbers.size <= u32.max_value()
  claim spells(result.flags.numbers(), result.near.numbers(), result.far.numbers(), numbers)
  claim never panics
  claim terminates

  steps = List.filled_by(
    numbers.size,
    at => to_step(numbers[at], if at == 0 { 0 } else { numbers[at - 1] }),
  )
  limit = best_limit(steps, u64(numbers.max() else 0).bit_width())

  var flags = List<u32>(), near = List<u32>(), far = List<u32>()
  for at, step in steps {
    invariant spells(flags, near, far, numbers[..at])

    proof one_more_is_spelled(flags, near, far, numbers[..=at], step)
    flags.push(u32(Int(step < limit)))
    if step < limit { near.push(step) } else { far.push(numbers[at]) }
  }

  Series { flags: Packed.of(flags), near: Packed.of(near), far: Packed.of(far) }
}

pub spec fn saved(numbers: [u32]) -> [u8] {
  if numbers.size > u32.max_value() { return [] }
  series = Series.of(numbers)
  series.flags.saved() + series.near.saved() + series.far.saved()
}

pub fn write(numbers: [u32], edit output: List<u8>) {
  claim output == old output + saved(numbers)

  series = Series.of(numbers)
  series.flags.write(edit output)
  series.near.write(edit output)
  series.far.write(edit output)
}

pub fn read(edit input: Cursor, size: u32) -> List<u32> fails Damage {
  claim if succeeds { result.size == size }
  claim every sent: List<u32> {
    if sent.size == size and (old input.rest).starts_with(saved(sent)) {
      succeeds and result == sent and old input.rest == saved(sent) + input.rest
    }
  }

  flags = Packed.read(edit input, size)
  near_size = count_near(flags)
  near = Packed.read(edit input, near_size)
  Series { flags, near, far: Packed.read(edit input, size - near_size) }.numbers()
}

fn count_near(flags: Packed) -> u32 {
  claim result == near_before(flags.numbers(), flags.size)

  var count = u32(0)
  for at in u32(0)..flags.size { count += u32(Int(flags.get(at) == 1)) }

  count
}

fn Series.numbers(self) -> List<u32> {
  claim result.size == @flags.size
  claim every sent: List<u32> {
    if spells(@flags.numbers(), @near.numbers(), @far.numbers(), sent) { result == sent }
  }

  var numbers = List.filled(@flags.size, u32(0)), near_used = u32(0), previous = u32(0)
  for at in u32(0)..@flags.size {
    invariant near_used == near_before(@flags.numbers(), at)
      and previous == (numbers.get(Int(at) - 1) else 0)
    invariant every sent: List<u32> {
      if spells(@flags.numbers(), @near.numbers(), @far.numbers(), sent) {
        every done in 0..at { numbers[done] == sent[done] }
      }
    }

    if @flags.get(at) == 1 {
      previous = from_step(@near.get(near_used), previous)
      near_used += 1
    } else {
      previous = @far.get(at - near_used)
    }

    numbers[at] = previous
  }

  numbers
}

// Returns the limit on a near step that saves the most bits, which is 0 if none pays for the flags.
fn best_limit(steps: [u32], far_width: Int) -> Int {
  require steps.size <= u32.max_value(), far_width <= 32

  var by_width = [0; 33]
  for step in steps { by_width[u64(step).bit_width()] += 1 }

  var limit = 0, most_saved = steps.size, near_size = 0
  for width in 0..far_width {
    near_size += by_width[width]
    saved = near_size * (far_width - width)
    if saved > most_saved { (limit, most_saved) = (1 << width, saved) }
  }

  limit
}

// The subtraction wraps, so that any two numbers have a step between them.
fn to_step(number: u32, previous: u32) -> u32 {
  claim from_step(result, previous) == number by bits

  up = number -% previous
  if up < 1 << 31 { up << 1 } else { ~(up <<% 1) }
}

fn from_step(step: u32, previous: u32) -> u32 {
  previous +% if step & 1 == 0 { step >> 1 } else { ~(step >> 1) }
}
