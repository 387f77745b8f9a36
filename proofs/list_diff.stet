// `diff_items` pairs the items by position, apart from a run at the end that is the same.

part of delta

spec fn move_at(part: Part, olds: [Value], news: [Value], at: Int) -> Move {
  match (olds.get(at), news.get(at)) {
    (some(a), some(b)) => if ask(part, :diff(a, b, :ordinary)) is :diffed(some(patch)) {
      :change(patch)
    } else {
      :keep
    }
    (some(a), none) => :remove(a)
    (none, some(b)) => :insert(b)
    (none, none) => :keep
  }
}

spec fn pairs_up(part: Part, script: [Move], size: Int, olds: [Value], news: [Value]) -> Bool {
  script.size == size and every at in 0..size { script[at] == move_at(part, olds, news, at) }
}

spec fn end_the_same(part: Part, a: [Value], b: [Value], count: Int) -> Bool {
  0 <= count <= min(a.size, b.size)
    and every i in 0..count { seems_same(part, a[a.size - 1 - i], b[b.size - 1 - i]) }
}

spec fn is_diff(part: Part, script: [Move], a: [Value], b: [Value], at_end: Int) -> Bool {
  end_the_same(part, a, b, at_end)
    and pairs_up(part, script, max(a.size, b.size), a[..a.size - at_end], b[..b.size - at_end])
}

proof fn compare_items_so_far(part: Part, a: List<Value>, b: List<Value>, n: Int) {
  require 0 <= n, are_same_items<Value, Patch>.given(part, a, b).reaches(n)
  claim end_the_same(part, a, b, n)
    and are_same_items<Value, Patch>.given(part, a, b).after(n).ones == a[..a.size - n]
    and are_same_items<Value, Patch>.given(part, a, b).after(n).others == b[..b.size - n]

  if n > 0 { compare_items_so_far(part, a, b, n - 1) }
}

proof fn compares_each_item(part: Part, a: List<Value>, b: List<Value>) {
  claim if are_same_items(part, a, b) returns true {
    a.size == b.size and end_the_same(part, a, b, a.size)
  } by {
    compare_items_so_far(part, a, b, are_same_items<Value, Patch>.given(part, a, b).passes())
  }
}

proof fn diff_trims(part: Part, a: List<Value>, b: List<Value>, n: Int) {
  require 0 <= n, diff_items<Value, Patch>.given(part, a, b, :ordinary).loop(1).reaches(n)
  claim end_the_same(part, a, b, n)
    and diff_items<Value, Patch>.given(part, a, b, :ordinary).loop(1).after(n).same_at_end == n
    and diff_items<Value, Patch>.given(part, a, b, :ordinary).loop(1).after(n).olds
      == a[..a.size - n]
    and diff_items<Value, Patch>.given(part, a, b, :ordinary).loop(1).after(n).news
      == b[..b.size - n]

  if n > 0 { diff_trims(part, a, b, n - 1) }
}

proof fn diff_pairs(part: Part, a: List<Value>, b: List<Value>, n: Int) {
  require 0 <= n, diff_items<Value, Patch>.given(part, a, b, :ordinary).loop(2).reaches(n)

  spec at_end = diff_items<Value, Patch>.given(part, a, b, :ordinary).loop(1).passes()
  spec olds = diff_items<Value, Patch>.given(part, a, b, :ordinary).loop(1).after(at_end).olds
  spec news = diff_items<Value, Patch>.given(part, a, b, :ordinary).loop(1).after(at_end).news
  spec unread = diff_items<Value, Patch>.given(part, a, b, :ordinary).loop(2).after(n).news
  claim holds_the_rest(unread, news)
    and unread.size == max(news.size - n, 0)
    and pairs_up(
      part,
      moves(diff_items<Value, Patch>.given(part, a, b, :ordinary).loop(2).after(n).edits),
      n,
      olds,
      news,
    )

  if n == 0 { return }
  diff_pairs(part, a, b, n - 1)
  prove moves(diff_items<Value, Patch>.given(part, a, b, :ordinary).loop(2).after(n).edits)
    == moves(diff_items<Value, Patch>.given(part, a, b, :ordinary).loop(2).after(n - 1).edits)
      + [move_at(part, olds, news, n - 1)]
}

proof fn diff_inserts(part: Part, a: List<Value>, b: List<Value>, n: Int) {
  require 0 <= n, diff_items<Value, Patch>.given(part, a, b, :ordinary).loop(3).reaches(n)

  spec at_end = diff_items<Value, Patch>.given(part, a, b, :ordinary).loop(1).passes()
  spec olds = diff_items<Value, Patch>.given(part, a, b, :ordinary).loop(1).after(at_end).olds
  spec news = diff_items<Value, Patch>.given(part, a, b, :ordinary).loop(1).after(at_end).news
  spec unread = diff_items<Value, Patch>.given(part, a, b, :ordinary).loop(3).after(n).news
  claim holds_the_rest(unread, news)
    and unread.size == max(news.size - olds.size, 0) - n
    and pairs_up(
      part,
      moves(diff_items<Value, Patch>.given(part, a, b, :ordinary).loop(3).after(n).edits),
      olds.size + n,
      olds,
      news,
    )

  if n == 0 {
    diff_pairs(part, a, b, olds.size)
    return
  }

  diff_inserts(part, a, b, n - 1)
}

proof fn diff_keeps_the_end(part: Part, a: List<Value>, b: List<Value>, n: Int) {
  require 0 <= n, diff_items<Value, Patch>.given(part, a, b, :ordinary).loop(4).reaches(n)

  spec at_end = diff_items<Value, Patch>.given(part, a, b, :ordinary).loop(1).passes()
  spec olds = diff_items<Value, Patch>.given(part, a, b, :ordinary).loop(1).after(at_end).olds
  spec news = diff_items<Value, Patch>.given(part, a, b, :ordinary).loop(1).after(at_end).news
  claim pairs_up(
    part,
    moves(diff_items<Value, Patch>.given(part, a, b, :ordinary).loop(4).after(n).edits),
    max(olds.size, news.size) + n,
    olds,
    news,
  )

  if n == 0 {
    diff_inserts(part, a, b, diff_items<Value, Patch>.given(part, a, b, :ordinary).loop(3).passes())
    return
  }

  diff_keeps_the_end(part, a, b, n - 1)
}

proof fn diff_follows_model(part: Part, a: List<Value>, b: List<Value>) {
  spec at_end = diff_items<Value, Patch>.given(part, a, b, :ordinary).loop(1).passes()
  claim if diff_items(part, a, b, :ordinary) returns edits {
    is_diff(part, moves(edits), a, b, at_end) and (a.size != b.size or at_end == 0)
  }

  if diff_items(part, a, b, :ordinary) returns _ {
    diff_trims(part, a, b, at_end)
    diff_keeps_the_end(part, a, b, at_end)
  }
}

proof fn diff_leads(part: Part, kind: Kind, script: [Move], a: [Value], b: [Value], at_end: Int) {
  require is_sound(part, kind), is_diff(part, script, a, b, at_end)
  claim leads(part, kind, script, a, b)

  if script.size == 0 { return }
  leads_by_moves(part, kind, script, a, b)

  // The first move is a removal, an insertion, or else about an item of each list.
  if a.size > at_end and b.size == at_end {
    diff_leads(part, kind, script[1..], a[1..], b, at_end)
  } else if a.size == at_end and b.size > at_end {
    diff_leads(part, kind, script[1..], a, b[1..], at_end)
  } else {
    part_reaches(part, kind, a[0], b[0])
    part_compares(part, kind, a[0], b[0])
    diff_leads(part, kind, script[1..], a[1..], b[1..], min(at_end, a.size - 1))
  }
}

spec fn only_keeps(script: [Move]) -> Bool {
  every move in script { move is :keep }
}

proof fn keeps_agree(edits: [Edit]) {
  claim only_keeps(moves(edits)) == edits.all(step => step is :keep(_))
}

proof fn diff_keeps_the_same(
  part: Part,
  kind: Kind,
  script: [Move],
  a: [Value],
  b: [Value],
  at_end: Int,
) {
  require is_sound(part, kind), is_diff(part, script, a, b, at_end), a.size != b.size or at_end == 0
  claim only_keeps(script) == same_items(kind, a, b)

  if a.size != b.size {
    // Where the shorter list runs out, an item is inserted or removed.
    prove script[min(a.size, b.size) - at_end] is not :keep
  } else {
    prove every at in 0..a.size { (script[at] is :keep) == (kind(a[at]) == kind(b[at])) } by {
      part_reaches(part, kind, a[at], b[at])
    }
  }
}
