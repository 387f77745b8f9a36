// What a list's patch means, in a model that's simple enough to prove the laws of. A script is
// the list of a patch's moves.

part of delta

type Move = Unit<Value, Patch>

// Puts some items in front of the rest, unless the rest was refused.
spec fn before<T: Exact>(front: [T], rest: [T]?) -> [T]? {
  if rest is some(items) { some(front + items) } else { none }
}

// Applies a script, or returns none if it's refused.
spec fn run(part: Part, script: [Move], items: [Value]) -> [Value]? {
  if script.size == 0 {
    return if items.size == 0 { some(items) } else { none }
  }

  if script[0] is :insert(item) { return before([item], run(part, script[1..], items)) }
  if items.size == 0 { return none }
  rest = run(part, script[1..], items[1..])
  match script[0] {
    :remove(item) => if matches(part, item, items[0]) { rest } else { none }
    :change(patch) => before([try changed(part, items[0], patch)], rest)
    else => before([items[0]], rest)
  }
}

spec fn undo_move(part: Part, move: Move) -> Move {
  match move {
    :keep => :keep
    :insert(item) => :remove(item)
    :remove(item) => :insert(item)
    :change(patch) => :change(inverted(part, patch))
  }
}

spec fn undo(part: Part, script: [Move]) -> [Move] { script.map(move => undo_move(part, move)) }

// The moves that do the work of two, where `first` leaves an item and `second` meets it.
spec fn merge_moves(part: Part, first: Move, second: Move) -> [Move]? {
  match (first, second) {
    (_, :keep) => some([first])
    (:insert(item), :change(patch)) => some([Move.insert(try changed(part, item, patch))])
    (:change(one), :change(other)) => some([Move.change(try joined(part, one, other))])
    (:insert(item), :remove(expected)) => if matches(part, expected, item) {
      some([])
    } else {
      none
    }
    (:change(patch), :remove(expected)) => {
      some([Move.remove(try changed(part, expected, inverted(part, patch)))])
    }
    else => some([second])
  }
}

// Composes two scripts, or returns none if the later can't follow the earlier.
spec fn merge(part: Part, earlier: [Move], later: [Move]) -> [Move]? {
  decreases earlier.size + later.size

  if later.size > 0 and later[0] is :insert(_) {
    return before([later[0]], merge(part, earlier, later[1..]))
  }

  if earlier.size == 0 {
    return if later.size == 0 { some(later) } else { none }
  }

  if earlier[0] is :remove(_) {
    return before([earlier[0]], merge(part, earlier[1..], later))
  }

  if later.size == 0 { return none }
  before(try merge_moves(part, earlier[0], later[0]), merge(part, earlier[1..], later[1..]))
}

spec fn lists_alike(kind: Kind, one: [Value]?, other: [Value]?) -> Bool {
  if one is some(a) { other is some(b) and same_items(kind, a, b) } else { other is none }
}

proof fn run_is_fair(part: Part, kind: Kind, script: [Move], a: [Value], b: [Value]) {
  require is_sound(part, kind), same_items(kind, a, b)
  claim lists_alike(kind, run(part, script, a), run(part, script, b))

  if script.size == 0 { return }
  if script[0] is :insert(_) {
    run_is_fair(part, kind, script[1..], a, b)
  } else if a.size > 0 {
    run_is_fair(part, kind, script[1..], a[1..], b[1..])
    if script[0] is :change(patch) { part_is_fair(part, kind, patch, a[0], b[0]) }
    if script[0] is :remove(item) {
      part_reaches(part, kind, item, a[0])
      part_reaches(part, kind, item, b[0])
    }
  }
}

spec fn leads(part: Part, kind: Kind, script: [Move], a: [Value], b: [Value]) -> Bool {
  opaque
  lists_alike(kind, run(part, script, a), some(b))
}

// Whether a script leads from one list to another can be told a move at a time.
proof fn leads_by_moves(part: Part, kind: Kind, script: [Move], a: [Value], b: [Value]) {
  require is_sound(part, kind), script.size > 0
  claim leads(part, kind, script, a, b) == match script[0] {
    :keep => a.size > 0
      and b.size > 0
      and kind(a[0]) == kind(b[0])
      and leads(part, kind, script[1..], a[1..], b[1..])
    :insert(item) =>
      b.size > 0 and kind(item) == kind(b[0]) and leads(part, kind, script[1..], a, b[1..])
    :remove(item) =>
      a.size > 0 and kind(item) == kind(a[0]) and leads(part, kind, script[1..], a[1..], b)
    :change(patch) => a.size > 0
      and b.size > 0
      and turns(part, kind, patch, a[0], b[0])
      and leads(part, kind, script[1..], a[1..], b[1..])
  }

  if script[0] is :remove(item) and a.size > 0 { part_reaches(part, kind, item, a[0]) }
}

proof fn undo_undoes(part: Part, kind: Kind, script: [Move], a: [Value], b: [Value]) {
  require is_sound(part, kind)
  claim leads(part, kind, script, a, b) == leads(part, kind, undo(part, script), b, a)

  if script.size == 0 { return }
  leads_by_moves(part, kind, script, a, b)
  leads_by_moves(part, kind, undo(part, script), b, a)
  if b.size > 0 { undo_undoes(part, kind, script[1..], a, b[1..]) }
  if a.size > 0 { undo_undoes(part, kind, script[1..], a[1..], b) }
  if a.size > 0 and b.size > 0 {
    undo_undoes(part, kind, script[1..], a[1..], b[1..])
    if script[0] is :change(patch) { part_undoes(part, kind, patch, a[0], b[0]) }
  }
}

spec fn run_merged(part: Part, earlier: [Move], later: [Move], start: [Value]) -> [Value]? {
  run(part, try merge(part, earlier, later), start)
}

spec fn run_in_turn(part: Part, earlier: [Move], later: [Move], start: [Value]) -> [Value]? {
  run(part, later, try run(part, earlier, start))
}

proof fn merge_composes(part: Part, kind: Kind, earlier: [Move], later: [Move], start: [Value]) {
  require is_sound(part, kind)
  decreases earlier.size + later.size
  claim lists_alike(
    kind,
    run_merged(part, earlier, later, start),
    run_in_turn(part, earlier, later, start),
  )

  if later.size > 0 and later[0] is :insert(_) {
    merge_composes(part, kind, earlier, later[1..], start)
    return
  }

  if earlier.size == 0 { return }
  if earlier[0] is :remove(_) {
    if start.size > 0 { merge_composes(part, kind, earlier[1..], later, start[1..]) }
    return
  }

  if later.size == 0 { return }
  if earlier[0] is :insert(_) {
    merge_composes(part, kind, earlier[1..], later[1..], start)
    return
  }

  if start.size == 0 { return }
  merge_composes(part, kind, earlier[1..], later[1..], start[1..])
  if earlier[0] is :change(first) {
    if later[0] is :change(second) { part_composes(part, kind, first, second, start[0]) }
    if later[0] is :remove(expected) {
      part_undoes(part, kind, first, start[0], expected)
      if changed(part, start[0], first) is some(middle) {
        part_reaches(part, kind, expected, middle)
      }

      if changed(part, expected, inverted(part, first)) is some(was) {
        part_reaches(part, kind, was, start[0])
      }
    }
  }
}
