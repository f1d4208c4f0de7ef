// Lemmas about sums, which the proofs in several modules share.

// A sum over a range can leave out the numbers that add nothing.
pub proof fn sum_of_some(numbers: [Size], limit: Int, f: fn(Int) -> Int) {
  require numbers.all_distinct(number => number), every number in numbers { number < limit }
  require every number in 0..limit {
    f(number) == 0 or any each in numbers { each == number }
  }

  claim numbers.sum(number => f(number)) == range_list(0, limit).sum(f)

  sum_of_members(numbers, limit, f)
}

proof fn sum_of_members(numbers: [Size], limit: Int, f: fn(Int) -> Int) {
  require numbers.all_distinct(number => number), every number in numbers { number < limit }
  claim numbers.sum(number => f(number))
    == range_list(0, limit).sum(number => if is_among(number, numbers) { f(number) } else { 0 })

  if numbers.last() is some(last) {
    others = numbers[..numbers.size - 1]
    sum_of_members(others, limit, f)
    sum_differs_at(
      range_list(0, limit),
      last,
      number => if is_among(number, numbers) { f(number) } else { 0 },
      number => if is_among(number, others) { f(number) } else { 0 },
    )
  }
}

spec fn is_among(number: Int, numbers: [Size]) -> Bool {
  any each in numbers { each == number }
}
