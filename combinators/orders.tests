fn expects(id: Int) -> ItemEdit<Int, Leaf<Int>> { :change(Leaf { before: id, after: id }) }

test "an order's patch names the ids that come, go or move, and their neighbors" {
  expect diff_order<Int>([1, 2], [1, 2]) is none
  expect diff_order<Int>([1, 2, 3, 4], [1, 5, 2, 3, 4])
    == [expects(1), :insert(5), expects(2), :keep(2)]
  expect diff_order<Int>([1, 2, 3, 4, 5], [2, 3, 4, 5, 1])
    == [:remove(1), expects(2), :keep(2), expects(5), :insert(1)]
}

test "on a tie, the earliest ids stay" {
  expect diff_order<Int>([1, 2], [2, 1]) == [:insert(2), expects(1), :remove(2)]
  expect staying<Int>([1, 2, 3, 4], [3, 4, 1, 2]) == [(0, 2), (1, 3)]
}

// Every list of indexes at which the values rise.
fn rises(values: [Int]) -> List<List<Int>> {
  var all: List<List<Int>> = [[]]
  for at, value in values {
    all += all.filter(rise => rise.all(earlier => values[earlier] < value)).map(rise => rise + [at])
  }

  all
}

test "the longest rise is the one that's found by trying them all" (drawn: [u8; 9]) {
  values = drawn[..each(0..=9)].map(value => Int(value))
  expect longest_rise(values) == rises(values).min_by(rise => (-rise.size, rise))
}
