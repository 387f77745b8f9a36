fn expects(id: Int) -> ItemEdit<Int, Leaf<Int>> { :change(Leaf { before: id, after: id }) }

test "an order's patch names the ids that come, go or move, and their neighbors" {
  expect diff_order<Int>([1, 2], [1, 2]) is none
  expect diff_order<Int>([1, 2, 3, 4], [1, 5, 2, 3, 4])
    == [expects(1), :insert(5), expects(2), :keep(2)]
  expect diff_order<Int>([1, 2, 3, 4, 5], [2, 3, 4, 5, 1])
    == [:remove(1), expects(2), :keep(2), expects(5), :insert(1)]
}

test "on a tie, the earliest ids stay" {
  expect diff_order<Int>([1, 2], [2, 1]) == [:insert(2), expects(1), :remove(2)]
  expect staying<Int>([1, 2, 3, 4], [3, 4, 1, 2]) == [(0, 2), (1, 3)]
}

// Every list of indexes at which the values rise.
fn rises(values: [Int]) -> List<List<Int>> {
  var all: List<List<Int>> = [[]]
  for at, value in values {
    all += all.filter(rise => rise.all(earlier => values[earlier] < value)).map(rise => rise + [at])
  }

  all
}

test "the longest rise is the one that's found by trying them all" (drawn: [u8; 9]) {
  values = drawn[..each(0..=9)].map(value => Int(value))
  expect longest_rise(values) == rises(values).min_by(rise => (-rise.size, rise))
}

fn placed(order: IdOrder<Int>) -> List<(Int, Placement)> {
  placements_in(order).into_list().sorted_by(pair => pair.0)
}

test "a placement counts the items that a patch doesn't name" {
  expect placed([:insert(4), expects(1), :remove(2), :keep(3), :insert(5), :remove(4)])
    == [(2, :removed(1)), (4, :moved(5, 0)), (5, :added(5))]
}

test "an id that's put back hasn't moved, unless it has passed another" {
  expect placed([:remove(1), :keep(0), :insert(1), expects(2)]) == []
  expect placed([:remove(1), :remove(2), :insert(1), :insert(2)]) == []
  expect placed([:insert(3), :remove(1), :keep(1), :insert(1), :remove(3)])
    == [(1, :moved(0, 2)), (3, :moved(2, 0))]
}

test "of two ids that change places, the one that the patch moves is reported" {
  expect placed([:insert(2), expects(1), :remove(2)]) == [(2, :moved(1, 0))]
  expect placed([:remove(2), expects(1), :insert(2)]) == [(2, :moved(0, 1))]
}
