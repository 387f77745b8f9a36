// `compose_items` does what `merge` does, for any part at all. It succeeds with the same moves, or
// both refuse.

part of delta

proof fn pending_reversed(edits: [Edit]) {
  claim pending(edits.reversed()) == moves(edits)

  if edits.size == 0 { return }
  pending_reversed(edits[1..])
  moves_from(edits, 0)
}

proof fn merge_needs_size(part: Part, earlier: [Move], later: [Move]) {
  claim if merge(part, earlier, later) is not none { size_left(earlier) == size_met(later) }
}

proof fn merge_removals(part: Part, earlier: [Move], later: [Move]) {
  require later.size == 0 or later[0] is not :insert(_)

  spec skipped = removals(earlier)
  claim merge(part, earlier, later)
      == before(earlier[..skipped], merge(part, earlier[skipped..], later))
    and size_left(earlier[skipped..]) == size_left(earlier)

  if skipped > 0 { merge_removals(part, earlier[1..], later) }
}

proof fn merge_keeps(part: Part, earlier: [Move], passed: Int, later: [Move]) {
  require 0 <= passed <= earlier.size, passed == 0 or earlier[passed - 1] is not :remove(_)
  decreases passed
  claim merge(part, earlier, keeps<Value, Patch>(size_left(earlier[..passed])) + later)
    == before(earlier[..passed], merge(part, earlier[passed..], later))

  if passed == 0 { return }
  merge_keeps(part, earlier[1..], passed - 1, later)
}

// The first moves of `unread` have gone onto the end of `both`, and they leave `count` items.
spec fn has_passed(
  unread: [Move],
  both: [Move],
  count: Int,
  unread_now: [Move],
  both_now: [Move],
) -> Bool {
  passed = unread.size - unread_now.size
  passed >= 0
    and unread_now == unread[passed..]
    and both_now == both + unread[..passed]
    and size_left(unread[..passed]) == count
    and (passed == 0 or unread[passed - 1] is not :remove(_))
}

proof fn passing_adds_up(
  unread: [Move],
  both: [Move],
  count: Int,
  unread2: [Move],
  both2: [Move],
  more: Int,
  unread3: [Move],
  both3: [Move],
) {
  require has_passed(unread, both, count, unread2, both2),
    has_passed(unread2, both2, more, unread3, both3)
  claim has_passed(unread, both, count + more, unread3, both3)
}

proof fn passes_next_edit(unread: [Move], both: [Move], first: Edit, rest: [Move]) {
  require first.size_after() > 0, moves_of(first) + rest == unread[removals(unread)..]
  claim has_passed(
    unread,
    both,
    first.size_after(),
    rest,
    both + unread[..removals(unread)] + moves_of(first),
  )
}

proof fn meets_next_edit(unread: [Move], first: Edit, rest: [Move]) {
  require first.size_after() == 1, moves_of(first) + rest == unread[removals(unread)..]
  claim removals(unread) < unread.size
    and unread[removals(unread)] == move_of(first)
    and rest == unread[removals(unread) + 1..]
}

// What `next_edit` returns, and what it leaves in its two lists.
data Next { first: Edit, unread: List<Edit>, both: List<Edit> }

// A proof can't make a call that edits its arguments, so it calls this.
fn next_of(take unread: List<Edit>, take both: List<Edit>, most: u32) -> Next {
  var unread_now = take unread, both_now = take both
  first = next_edit(edit unread_now, edit both_now, most)
  Next { first, unread: unread_now, both: both_now }
}

// The inner loop, which passes on the earlier edits for a run of items that the later patch keeps.
proof fn compose_passes_run(part: Part, earlier: List<Edit>, later: List<Edit>, n: Int, j: Int) {
  require 0 <= n < later.size, later[n] is :keep(_), 0 <= j
  require compose_items<Value, Patch>.given(part, earlier, later).loop(2).reaches(n, j)

  spec unread =
    pending(compose_items<Value, Patch>.given(part, earlier, later).loop(1).after(n).unread)
  spec both = moves(compose_items<Value, Patch>.given(part, earlier, later).loop(1).after(n).both)
  spec unread_now =
    pending(compose_items<Value, Patch>.given(part, earlier, later).loop(2).after(n, j).unread)
  spec both_now =
    moves(compose_items<Value, Patch>.given(part, earlier, later).loop(2).after(n, j).both)
  spec left = compose_items<Value, Patch>.given(part, earlier, later).loop(2).after(n, j).left
  claim has_passed(unread, both, later[n].size_before() - left, unread_now, both_now)

  if j == 0 { return }
  compose_passes_run(part, earlier, later, n, j - 1)
  spec was_unread =
    compose_items<Value, Patch>.given(part, earlier, later).loop(2).after(n, j - 1).unread
  spec was_both =
    compose_items<Value, Patch>.given(part, earlier, later).loop(2).after(n, j - 1).both
  spec was_left =
    compose_items<Value, Patch>.given(part, earlier, later).loop(2).after(n, j - 1).left
  spec first = next_of(was_unread, was_both, was_left).first
  passes_next_edit(pending(was_unread), moves(was_both), first, unread_now)
  passing_adds_up(
    unread,
    both,
    later[n].size_before() - was_left,
    pending(was_unread),
    moves(was_both),
    was_left - left,
    unread_now,
    both_now,
  )
}

// `merge_moves`, for the edits that the code has.
spec fn merge_edits(part: Part, first: Edit, second: Edit) -> [Edit]? {
  match (first, second) {
    (:insert(item), :change(patch)) => some([Edit.insert(try changed(part, item, patch))])
    (:change(one), :change(other)) => some([Edit.change(try joined(part, one, other))])
    (:insert(item), :remove(expected)) => if matches(part, expected, item) {
      some([])
    } else {
      none
    }
    (:change(patch), :remove(expected)) => {
      some([Edit.remove(try changed(part, expected, inverted(part, patch)))])
    }
    else => some([second])
  }
}

proof fn edits_merge(part: Part, both: [Edit], first: Edit, second: Edit) {
  require second is :remove(_) | :change(_)
  claim before(moves(both), merge_moves(part, move_of(first), move_of(second)))
    == if merge_edits(part, first, second) is some(made) { some(moves(both + made)) } else { none }
}

proof fn compose_meets(part: Part, earlier: List<Edit>, later: List<Edit>, n: Int) {
  require 0 <= n < later.size, later[n] is :remove(_) | :change(_)
  require compose_items<Value, Patch>.given(part, earlier, later).loop(1).reaches(n + 1)

  spec unread = compose_items<Value, Patch>.given(part, earlier, later).loop(1).after(n).unread
  spec both = compose_items<Value, Patch>.given(part, earlier, later).loop(1).after(n).both
  spec unread_now =
    compose_items<Value, Patch>.given(part, earlier, later).loop(1).after(n + 1).unread
  spec both_now = compose_items<Value, Patch>.given(part, earlier, later).loop(1).after(n + 1).both
  spec next = next_of(unread, both, 1)
  claim unread_now == next.unread
  claim merge_edits(part, next.first, later[n]) is some(made) and both_now == next.both + made
}

// One pass of the loop in `compose_items` takes it from `unread` and `both` to their next values.
spec fn is_pass(
  part: Part,
  step: Edit,
  unread: [Move],
  both: [Move],
  unread_now: [Move],
  both_now: [Move],
) -> Bool {
  skipped = removals(unread)
  match step {
    :keep(count) => has_passed(unread, both, count, unread_now, both_now)
    :insert(_) => unread_now == unread and both_now == both + moves_of(step)
    else => skipped < unread.size
      and unread_now == unread[skipped + 1..]
      and merge_moves(part, unread[skipped], move_of(step)) is some(made)
      and both_now == both + unread[..skipped] + made
  }
}

proof fn compose_pass(part: Part, earlier: List<Edit>, later: List<Edit>, n: Int) {
  require 0 <= n < later.size
  require compose_items<Value, Patch>.given(part, earlier, later).loop(1).reaches(n + 1)

  spec unread = compose_items<Value, Patch>.given(part, earlier, later).loop(1).after(n).unread
  spec both = compose_items<Value, Patch>.given(part, earlier, later).loop(1).after(n).both
  spec unread_now =
    compose_items<Value, Patch>.given(part, earlier, later).loop(1).after(n + 1).unread
  spec both_now = compose_items<Value, Patch>.given(part, earlier, later).loop(1).after(n + 1).both
  claim is_pass(part, later[n], pending(unread), moves(both), pending(unread_now), moves(both_now))

  if later[n] is :keep(_) {
    spec passes = compose_items<Value, Patch>.given(part, earlier, later).loop(2).passes(n)
    compose_passes_run(part, earlier, later, n, passes)
    return
  }

  if later[n] is :insert(_) { return }
  spec next = next_of(unread, both, 1)
  compose_meets(part, earlier, later, n)
  meets_next_edit(pending(unread), next.first, pending(next.unread))
  edits_merge(part, next.both, next.first, later[n])
}

proof fn pass_merges(
  part: Part,
  step: Edit,
  rest: [Move],
  unread: [Move],
  both: [Move],
  unread_now: [Move],
  both_now: [Move],
) {
  require is_pass(part, step, unread, both, unread_now, both_now)
  claim size_left(unread) == step.size_before() + size_left(unread_now)
  claim before(both, merge(part, unread, moves_of(step) + rest))
    == before(both_now, merge(part, unread_now, rest))

  if step is :keep(_) {
    merge_keeps(part, unread, unread.size - unread_now.size, rest)
    return
  }

  prove (moves_of(step) + rest)[1..] == rest
  if step is not :insert(_) { merge_removals(part, unread, moves_of(step) + rest) }
}

proof fn compose_so_far(part: Part, earlier: List<Edit>, later: List<Edit>, n: Int) {
  require 0 <= n <= later.size,
    compose_items<Value, Patch>.given(part, earlier, later).loop(1).reaches(n)

  spec unread =
    pending(compose_items<Value, Patch>.given(part, earlier, later).loop(1).after(n).unread)
  spec both = moves(compose_items<Value, Patch>.given(part, earlier, later).loop(1).after(n).both)
  claim size_left(unread) == size_met(moves(later[n..]))
    and merge(part, moves(earlier), moves(later))
      == before(both, merge(part, unread, moves(later[n..])))

  sizes_agree(later[n..])
  if n == 0 {
    sizes_agree(earlier)
    pending_reversed(earlier)
    return
  }

  compose_so_far(part, earlier, later, n - 1)
  compose_pass(part, earlier, later, n - 1)
  moves_from(later, n - 1)
  sizes_agree(later[n - 1..])
  pass_merges(
    part,
    later[n - 1],
    moves(later[n..]),
    pending(compose_items<Value, Patch>.given(part, earlier, later).loop(1).after(n - 1).unread),
    moves(compose_items<Value, Patch>.given(part, earlier, later).loop(1).after(n - 1).both),
    unread,
    both,
  )
}

// The last loop, which adds the earlier edits that are left.
proof fn compose_adds_the_rest(part: Part, earlier: List<Edit>, later: List<Edit>, j: Int) {
  require 0 <= j, compose_items<Value, Patch>.given(part, earlier, later).loop(3).reaches(j)
  claim moves(compose_items<Value, Patch>.given(part, earlier, later).loop(3).after(j).both)
      + pending(compose_items<Value, Patch>.given(part, earlier, later).loop(3).after(j).unread)
    == moves(compose_items<Value, Patch>.given(part, earlier, later).loop(1).after(later.size).both)
      + pending(
        compose_items<Value, Patch>.given(part, earlier, later).loop(1).after(later.size).unread
      )

  if j > 0 { compose_adds_the_rest(part, earlier, later, j - 1) }
}

// If the call fails in this pass, the later patch changes or removes an item that the earlier one
// inserts or changes. The four lemmas below take one such pair each, since the prover reaches its
// limit on all of them at once.
proof fn compose_stops_at_item(part: Part, earlier: List<Edit>, later: List<Edit>, n: Int) {
  require 0 <= n <= later.size,
    compose_items<Value, Patch>.given(part, earlier, later).loop(1).reaches(n),
    not compose_items<Value, Patch>.given(part, earlier, later).loop(1).reaches(n + 1)

  spec unread =
    pending(compose_items<Value, Patch>.given(part, earlier, later).loop(1).after(n).unread)
  claim if compose_items(part, earlier, later) fails _ {
    n < later.size and later[n] is :remove(_) | :change(_)
  }

  claim if compose_items(part, earlier, later) fails _ {
    unread.get(removals(unread)) is some(:insert(_) | :change(_))
  }

  if compose_items(part, earlier, later) fails _ {
    prove compose_items<Value, Patch>.given(part, earlier, later).loop(1).passes() == n
  }
}

proof fn stops_changing_an_insertion(
  part: Part,
  earlier: List<Edit>,
  later: List<Edit>,
  n: Int,
  second: Patch,
  item: Value,
) {
  require 0 <= n < later.size,
    compose_items<Value, Patch>.given(part, earlier, later).loop(1).reaches(n),
    not compose_items<Value, Patch>.given(part, earlier, later).loop(1).reaches(n + 1)

  spec unread =
    pending(compose_items<Value, Patch>.given(part, earlier, later).loop(1).after(n).unread)

  require unread.get(removals(unread)) == some(:insert(item)), later[n] == :change(second)

  claim if compose_items(part, earlier, later) fails _ {
    merge_moves(part, :insert(item), :change(second)) is none
  }

  if compose_items(part, earlier, later) fails _ {
    prove compose_items<Value, Patch>.given(part, earlier, later).loop(1).passes() == n
  }
}

proof fn stops_changing_a_change(
  part: Part,
  earlier: List<Edit>,
  later: List<Edit>,
  n: Int,
  second: Patch,
  first: Patch,
) {
  require 0 <= n < later.size,
    compose_items<Value, Patch>.given(part, earlier, later).loop(1).reaches(n),
    not compose_items<Value, Patch>.given(part, earlier, later).loop(1).reaches(n + 1)

  spec unread =
    pending(compose_items<Value, Patch>.given(part, earlier, later).loop(1).after(n).unread)

  require unread.get(removals(unread)) == some(:change(first)), later[n] == :change(second)

  claim if compose_items(part, earlier, later) fails _ { joined(part, first, second) is none }

  if compose_items(part, earlier, later) fails _ {
    prove compose_items<Value, Patch>.given(part, earlier, later).loop(1).passes() == n
  }
}

proof fn stops_removing_an_insertion(
  part: Part,
  earlier: List<Edit>,
  later: List<Edit>,
  n: Int,
  expected: Value,
  item: Value,
) {
  require 0 <= n < later.size,
    compose_items<Value, Patch>.given(part, earlier, later).loop(1).reaches(n),
    not compose_items<Value, Patch>.given(part, earlier, later).loop(1).reaches(n + 1)

  spec unread =
    pending(compose_items<Value, Patch>.given(part, earlier, later).loop(1).after(n).unread)

  require unread.get(removals(unread)) == some(:insert(item)), later[n] == :remove(expected)

  claim if compose_items(part, earlier, later) fails _ {
    merge_moves(part, :insert(item), :remove(expected)) is none
  }

  if compose_items(part, earlier, later) fails _ {
    prove compose_items<Value, Patch>.given(part, earlier, later).loop(1).passes() == n
  }
}

proof fn stops_removing_a_change(
  part: Part,
  earlier: List<Edit>,
  later: List<Edit>,
  n: Int,
  expected: Value,
  first: Patch,
) {
  require 0 <= n < later.size,
    compose_items<Value, Patch>.given(part, earlier, later).loop(1).reaches(n),
    not compose_items<Value, Patch>.given(part, earlier, later).loop(1).reaches(n + 1)

  spec unread =
    pending(compose_items<Value, Patch>.given(part, earlier, later).loop(1).after(n).unread)

  require unread.get(removals(unread)) == some(:change(first)), later[n] == :remove(expected)

  claim if compose_items(part, earlier, later) fails _ {
    merge_moves(part, :change(first), :remove(expected)) is none
  }

  if compose_items(part, earlier, later) fails _ {
    prove compose_items<Value, Patch>.given(part, earlier, later).loop(1).passes() == n
  }
}

proof fn compose_refuses_from(part: Part, earlier: List<Edit>, later: List<Edit>, n: Int) {
  require 0 <= n <= later.size,
    compose_items<Value, Patch>.given(part, earlier, later).loop(1).reaches(n)
  decreases later.size - n
  claim if compose_items(part, earlier, later) fails _ {
    merge(part, moves(earlier), moves(later)) is none
  }

  if compose_items<Value, Patch>.given(part, earlier, later).loop(1).reaches(n + 1) {
    compose_refuses_from(part, earlier, later, n + 1)
    return
  }

  compose_so_far(part, earlier, later, n)
  compose_stops_at_item(part, earlier, later, n)
  if compose_items(part, earlier, later) fails _ {
    spec unread =
      pending(compose_items<Value, Patch>.given(part, earlier, later).loop(1).after(n).unread)
    spec met = unread[removals(unread)]
    if later[n] is :change(second) {
      if met is :insert(item) {
        stops_changing_an_insertion(part, earlier, later, n, second, item)
      }

      if met is :change(first) {
        stops_changing_a_change(part, earlier, later, n, second, first)
      }
    }

    if later[n] is :remove(expected) {
      if met is :insert(item) {
        stops_removing_an_insertion(part, earlier, later, n, expected, item)
      }

      if met is :change(first) {
        stops_removing_a_change(part, earlier, later, n, expected, first)
      }
    }

    moves_from(later, n)
    merge_removals(part, unread, moves(later[n..]))
  }
}

proof fn compose_returns_the_merge(part: Part, earlier: List<Edit>, later: List<Edit>) {
  spec merged = merge(part, moves(earlier), moves(later))
  claim if compose_items(part, earlier, later) returns both { merged == some(moves(both)) }

  if compose_items(part, earlier, later) returns both {
    spec unread = pending(
      compose_items<Value, Patch>.given(part, earlier, later).loop(1).after(later.size).unread
    )
    spec done =
      moves(compose_items<Value, Patch>.given(part, earlier, later).loop(1).after(later.size).both)
    spec passes = compose_items<Value, Patch>.given(part, earlier, later).loop(3).passes()
    prove moves(both) == done + unread by { compose_adds_the_rest(part, earlier, later, passes) }
    prove merged == some(done + unread) by {
      compose_so_far(part, earlier, later, later.size)
      merge_removals(part, unread, [])
    }
  }
}

proof fn compose_follows_model(part: Part, earlier: List<Edit>, later: List<Edit>) {
  spec merged = merge(part, moves(earlier), moves(later))
  claim if compose_items(part, earlier, later) returns both { merged == some(moves(both)) }
  claim if compose_items(part, earlier, later) fails _ { merged is none }

  sizes_agree(earlier)
  sizes_agree(later)
  merge_needs_size(part, moves(earlier), moves(later))
  if compose_items<Value, Patch>.given(part, earlier, later).loop(1).reaches(0) {
    compose_refuses_from(part, earlier, later, 0)
  }

  compose_returns_the_merge(part, earlier, later)
}
