// With an even count, this is the upper of the two in the middle, so it's always one of the
// numbers.
pub fn median(numbers: [Int]) -> Int {
  require numbers.size > 0

  numbers.sorted()[numbers.size / 2]
}

expect median([9, 1, 5]) == 5 and median([4, 1]) == 4
