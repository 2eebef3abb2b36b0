// What a series' three arrays mean.
part of series

spec fn near_before(flags: [u32], end: Int) -> Int {
  require 0 <= end <= flags.size

  flags[..end].count_of(1)
}

// Whether the three arrays stand for these numbers.
spec fn spells(flags: [u32], near: [u32], far: [u32], numbers: [u32]) -> Bool {
  flags.size == numbers.size
    and near.size == near_before(flags, flags.size)
    and near.size + far.size == numbers.size
    and every at, number in numbers {
      if flags[at] == 1 {
        near.get(near_before(flags, at)) is some(step)
          and from_step(step, numbers.get(at - 1) else 0) == number
      } else {
        far.get(at - near_before(flags, at)) == number
      }
    }
}

proof fn one_more_is_spelled(flags: [u32], near: [u32], far: [u32], numbers: [u32], step: u32) {
  spec last = flags.size

  require numbers.size == last + 1, spells(flags, near, far, numbers[..last])
  require from_step(step, numbers.get(last - 1) else 0) == numbers[last]

  claim spells(flags + [1], near + [step], far, numbers)
  claim spells(flags + [0], near, far + [numbers[last]], numbers)
}
