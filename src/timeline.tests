fn believed(seconds: [Int]) -> List<Bool> {
  believable(seconds.map(second => Moment.from_seconds(second))).map(kept => kept is not none)
}

test "equal times are in order" { expect believed([1, 1, 2, 2]) == [true, true, true, true] }

test "one wild time doesn't discredit the rest" {
  expect believed([3, 4, each(0, 9), 5, 6]) == [true, true, false, true, true]
}

test "when either of two times could be wrong, both are doubted" {
  expect believed([1, 3, 2, 4]) == [true, false, false, true]
}

type Small = Int where 0 <= it <= 5
type Few = List<Small> where it.size <= 8

test "believes just the times that every largest orderly choice has" (times: Few) {
  var choices: List<List<Int>> = [[]]
  for at in 0..times.size { choices = choices + choices.map(choice => choice + [at]) }

  orderly = choices.filter(choice => choice.map(at => times[at]).is_sorted())
  largest = orderly.filter(choice => orderly.all(other => other.size <= choice.size))
  expect believed(times.map(second => Int(second)))
    == List.filled_by(times.size, at => largest.all(choice => choice.has(at)))
}
