// A list's patch as the moves that it makes, one for each item. Patches that only divide their runs
// of kept items differently have the same moves.

part of delta

spec type Unit<T, P> = keep | insert(T) | remove(T) | change(P)

spec fn keeps<T, P>(count: Int) -> [Unit<T, P>] {
  claim result.size == max(count, 0), every move in result { move is :keep }

  if count <= 0 { [] } else { keeps<T, P>(count - 1) + [Unit<T, P>.keep] }
}

spec fn move_of<T, P>(step: ItemEdit<T, P>) -> Unit<T, P> {
  match step {
    :keep(_) => :keep
    :insert(item) => :insert(item)
    :remove(item) => :remove(item)
    :change(change) => :change(change)
  }
}

spec fn moves_of<T, P>(step: ItemEdit<T, P>) -> [Unit<T, P>] {
  if step is :keep(count) { keeps(count) } else { [move_of(step)] }
}

spec fn moves<T, P>(edits: [ItemEdit<T, P>]) -> [Unit<T, P>] {
  if edits.size == 0 {
    []
  } else {
    moves(edits[..edits.size - 1]) + moves_of(edits[edits.size - 1])
  }
}

// The moves of edits that are kept in reverse, so that the next one is last.
spec fn pending<T, P>(reversed: [ItemEdit<T, P>]) -> [Unit<T, P>] {
  if reversed.size == 0 { return [] }
  moves_of(reversed[reversed.size - 1]) + pending(reversed[..reversed.size - 1])
}

// How many removals a script starts with.
spec fn removals<T, P>(script: [Unit<T, P>]) -> Int {
  claim 0 <= result <= script.size, every i in 0..result { script[i] is :remove(_) }
  claim result == script.size or script[result] is not :remove(_)

  if script.size > 0 and script[0] is :remove(_) { 1 + removals(script[1..]) } else { 0 }
}
