// `apply_items` and `invert_items` do what the model in scripts.stet does, for any part at all.
//
// `f.given(…).after(n).x` is the variable x after n passes of the loop in f.

part of delta

type Edit = ItemEdit<Value, Patch>

proof fn moves_from(edits: [Edit], at: Int) {
  require 0 <= at < edits.size
  claim moves(edits[at..]) == moves_of(edits[at]) + moves(edits[at + 1..])
}

// How many items a script meets in the list that it's applied to, and leaves in the result.
spec fn size_met(script: [Move]) -> Int { script.count(move => move is not :insert(_)) }
spec fn size_left(script: [Move]) -> Int { script.count(move => move is not :remove(_)) }

proof fn sizes_agree(edits: [Edit]) {
  claim size_met(moves(edits)) == edits.sum(step => Int(step.size_before()))
  claim size_left(moves(edits)) == edits.sum(step => Int(step.size_after()))
}

proof fn run_needs_size(part: Part, script: [Move], items: [Value]) {
  claim if run(part, script, items) is not none { items.size == size_met(script) }
}

proof fn run_keeps(part: Part, count: Int, rest: [Move], items: [Value]) {
  require count >= 0
  claim run(part, keeps<Value, Patch>(count) + rest, items)
    == if items.size < count {
      none
    } else {
      before(items[..count], run(part, rest, items[count..]))
    }

  if count > 0 and items.size > 0 { run_keeps(part, count - 1, rest, items[1..]) }
}

// What one edit makes of the items that it meets.
spec fn run_edit(part: Part, step: Edit, met: [Value]) -> [Value]? {
  require met.size == step.size_before()

  match step {
    :keep(_) => some(met)
    :insert(item) => some([item])
    :remove(item) => if matches(part, item, met[0]) { some([]) } else { none }
    :change(patch) => some([try changed(part, met[0], patch)])
  }
}

proof fn run_by_edits(part: Part, edits: [Edit], n: Int, items: [Value], at: Int) {
  require 0 <= n < edits.size, 0 <= at, at + size_met(moves(edits[n..])) == items.size

  spec next = at + edits[n].size_before()
  claim next <= items.size
    and next + size_met(moves(edits[n + 1..])) == items.size
    and run(part, moves(edits[n..]), items[at..])
      == if run_edit(part, edits[n], items[at..next]) is some(made) {
        before(made, run(part, moves(edits[n + 1..]), items[next..]))
      } else {
        none
      }

  sizes_agree(edits[n..])
  sizes_agree(edits[n + 1..])
  prove next <= items.size and next + size_met(moves(edits[n + 1..])) == items.size
  moves_from(edits, n)
  if edits[n] is :keep(count) { run_keeps(part, count, moves(edits[n + 1..]), items[at..]) }
}

// `reversed` holds the last of the items, so that the next one can be popped.
spec fn holds_the_rest(reversed: [Value], items: [Value]) -> Bool {
  reversed.size <= items.size
    and every i in 0..reversed.size { reversed[i] == items[items.size - 1 - i] }
}

// The inner loop, which copies a run of kept items.
proof fn apply_copies_run(part: Part, items: List<Value>, edits: List<Edit>, n: Int, j: Int) {
  require 0 <= n,
    0 <= j,
    apply_items<Value, Patch>.given(part, items, edits).reaches(n, j),
    holds_the_rest(apply_items<Value, Patch>.given(part, items, edits).after(n).unread, items)

  spec at = items.size - apply_items<Value, Patch>.given(part, items, edits).after(n).unread.size
  claim apply_items<Value, Patch>.given(part, items, edits).after(n, j).unread.size
      == items.size - at - j
    and holds_the_rest(
      apply_items<Value, Patch>.given(part, items, edits).after(n, j).unread,
      items,
    )
    and apply_items<Value, Patch>.given(part, items, edits).after(n, j).patched
      == apply_items<Value, Patch>.given(part, items, edits).after(n).patched + items[at..at + j]

  if j > 0 { apply_copies_run(part, items, edits, n, j - 1) }
}

proof fn apply_pass(part: Part, items: List<Value>, edits: List<Edit>, n: Int) {
  require 0 <= n < edits.size,
    apply_items<Value, Patch>.given(part, items, edits).reaches(n + 1),
    holds_the_rest(apply_items<Value, Patch>.given(part, items, edits).after(n).unread, items)

  spec at = items.size - apply_items<Value, Patch>.given(part, items, edits).after(n).unread.size
  spec next = at + edits[n].size_before()
  claim apply_items<Value, Patch>.given(part, items, edits).after(n + 1).unread.size
      == items.size - next
    and holds_the_rest(
      apply_items<Value, Patch>.given(part, items, edits).after(n + 1).unread,
      items,
    )
    and run_edit(part, edits[n], items[at..next]) is some(made)
    and apply_items<Value, Patch>.given(part, items, edits).after(n + 1).patched
      == apply_items<Value, Patch>.given(part, items, edits).after(n).patched + made

  if edits[n] is :keep(count) { apply_copies_run(part, items, edits, n, count) }
}

proof fn apply_so_far(part: Part, items: List<Value>, edits: List<Edit>, n: Int) {
  require 0 <= n <= edits.size, apply_items<Value, Patch>.given(part, items, edits).reaches(n)

  spec unread = apply_items<Value, Patch>.given(part, items, edits).after(n).unread
  claim holds_the_rest(unread, items)
    and unread.size == size_met(moves(edits[n..]))
    and run(part, moves(edits), items) == before(
      apply_items<Value, Patch>.given(part, items, edits).after(n).patched,
      run(part, moves(edits[n..]), items[items.size - unread.size..]),
    )

  if n == 0 {
    sizes_agree(edits)
    return
  }

  apply_so_far(part, items, edits, n - 1)
  apply_pass(part, items, edits, n - 1)
  run_by_edits(
    part,
    edits,
    n - 1,
    items,
    items.size - apply_items<Value, Patch>.given(part, items, edits).after(n - 1).unread.size,
  )
}

// If the call fails in this pass, the item that it has come to is at fault.
proof fn apply_stops(part: Part, items: List<Value>, edits: List<Edit>, n: Int) {
  require 0 <= n <= edits.size,
    apply_items<Value, Patch>.given(part, items, edits).reaches(n),
    not apply_items<Value, Patch>.given(part, items, edits).reaches(n + 1)
  claim if apply_items(part, items, edits) fails _ {
    n < edits.size
      and edits[n] is :remove(_) | :change(_)
      and apply_items<Value, Patch>.given(part, items, edits).after(n).unread.last() is some(item)
      and run_edit(part, edits[n], [item]) is none
  }
}

proof fn apply_refuses_from(part: Part, items: List<Value>, edits: List<Edit>, n: Int) {
  require 0 <= n <= edits.size, apply_items<Value, Patch>.given(part, items, edits).reaches(n)
  decreases edits.size - n
  claim if apply_items(part, items, edits) fails _ { run(part, moves(edits), items) is none }

  if apply_items<Value, Patch>.given(part, items, edits).reaches(n + 1) {
    apply_refuses_from(part, items, edits, n + 1)
    return
  }

  apply_so_far(part, items, edits, n)
  apply_stops(part, items, edits, n)
  if n < edits.size {
    run_by_edits(
      part,
      edits,
      n,
      items,
      items.size - apply_items<Value, Patch>.given(part, items, edits).after(n).unread.size,
    )
  }
}

proof fn apply_follows_model(part: Part, items: List<Value>, edits: List<Edit>) {
  claim if apply_items(part, items, edits) returns patched {
    run(part, moves(edits), items) == some(patched)
  }

  claim if apply_items(part, items, edits) fails _ { run(part, moves(edits), items) is none }

  sizes_agree(edits)
  run_needs_size(part, moves(edits), items)
  if apply_items(part, items, edits) returns _ { apply_so_far(part, items, edits, edits.size) }
  if apply_items<Value, Patch>.given(part, items, edits).reaches(0) {
    apply_refuses_from(part, items, edits, 0)
  }
}

proof fn invert_so_far(part: Part, edits: List<Edit>, n: Int) {
  require 0 <= n <= edits.size, invert_items<Value, Patch>.given(part, edits).reaches(n)
  claim moves(invert_items<Value, Patch>.given(part, edits).after(n).inverse)
    == undo(part, moves(edits[..n]))

  if n == 0 { return }
  invert_so_far(part, edits, n - 1)
  spec was = invert_items<Value, Patch>.given(part, edits).after(n - 1).inverse
  spec now = invert_items<Value, Patch>.given(part, edits).after(n).inverse
  prove now.size == was.size + 1 and now[..was.size] == was
  prove moves_of(now[was.size]) == undo(part, moves_of(edits[n - 1]))
  prove moves(edits[..n]) == moves(edits[..n - 1]) + moves_of(edits[n - 1])
}

proof fn invert_follows_model(part: Part, edits: List<Edit>) {
  claim if invert_items(part, edits) returns inverse { moves(inverse) == undo(part, moves(edits)) }

  if invert_items(part, edits) returns _ { invert_so_far(part, edits, edits.size) }
}
