// The diff of two lists or two maps reports something, if the diffs of their parts do.

part of delta

// The laws ask this, and not what `changes` lists, since a conflict never spells out all the paths.
internal fn has_findings<T, P>(differ: Differ<T, P>, take change: P) -> Bool {
  not report_change(differ, change).is_empty()
}

spec fn is_reported(part: Part, step: Edit) -> Bool {
  match step {
    :keep(_) => false
    :insert(_) | :remove(_) => true
    :change(patch) => ask(part, :report(patch)) is not :findings([])
  }
}

proof fn report_so_far(part: Part, edits: List<Edit>, n: Int) {
  require 0 <= n <= edits.size, report_items<Value, Patch>.given(part, edits).reaches(n)
  claim (every i in 0..n { not is_reported(part, edits[i]) })
    or report_items<Value, Patch>.given(part, edits).after(n).findings.size > 0

  if n > 0 { report_so_far(part, edits, n - 1) }
}

proof fn reports_edits(part: Part, edits: List<Edit>) {
  claim if report_items(part, edits) returns listed
      and (any step in edits { is_reported(part, step) }) {
    listed.size > 0
  }

  if report_items(part, edits) returns _ { report_so_far(part, edits, edits.size) }
}

spec fn growth(edits: [Edit]) -> Int { items_left(edits) - items_met(edits) }

proof fn run_leaves_size(part: Part, script: [Move], items: [Value]) {
  claim if run(part, script, items) is some(end) { end.size == size_left(script) }
}

proof fn diff_grows(part: Part, kind: Kind, a: List<Value>, b: List<Value>) {
  require is_sound(part, kind)
  claim if diff_items(part, a, b) returns edits { growth(edits) == b.size - a.size }

  if diff_items(part, a, b) returns edits {
    diff_follows_model(part, a, b)
    diff_leads(
      part,
      kind,
      moves(edits),
      a,
      b,
      diff_items<Value, Patch>.given(part, a, b).loop(1).passes(),
    )
    run_needs_size(part, moves(edits), a)
    run_leaves_size(part, moves(edits), a)
    sizes_agree(edits)
  }
}

proof fn simplify_keeps_growth(part: Part, kind: Kind, edits: List<Edit>, n: Int) {
  require is_sound(part, kind),
    0 <= n <= edits.size,
    simplify_items<Value, Patch>.given(part, edits).reaches(n)
  claim growth(simplify_items<Value, Patch>.given(part, edits).after(n).simple)
      + simplify_items<Value, Patch>.given(part, edits).after(n).inserted.size
      - simplify_items<Value, Patch>.given(part, edits).after(n).removed.size
    == growth(edits[..n])

  if n == 0 { return }
  simplify_keeps_growth(part, kind, edits, n - 1)
  diff_grows(
    part,
    kind,
    simplify_items<Value, Patch>.given(part, edits).after(n - 1).removed,
    simplify_items<Value, Patch>.given(part, edits).after(n - 1).inserted,
  )
}

proof fn simplify_adds_change(part: Part, edits: List<Edit>, at: Int) {
  require 0 <= at < edits.size,
    edits[at] is :change(_),
    simplify_items<Value, Patch>.given(part, edits).reaches(at + 1)

  spec simple = simplify_items<Value, Patch>.given(part, edits).after(at).simple
  spec removed = simplify_items<Value, Patch>.given(part, edits).after(at).removed
  spec inserted = simplify_items<Value, Patch>.given(part, edits).after(at).inserted
  claim simplify_items<Value, Patch>.given(part, edits).after(at + 1).simple
    == simple + diff_items(part, removed, inserted) + [edits[at]]
}

proof fn simplify_keeps_change(part: Part, edits: List<Edit>, at: Int, n: Int) {
  require 0 <= at < n <= edits.size,
    edits[at] is :change(_),
    simplify_items<Value, Patch>.given(part, edits).reaches(n)

  spec simple = simplify_items<Value, Patch>.given(part, edits).after(n).simple
  claim simple.has(edits[at])

  if n - 1 > at {
    simplify_keeps_change(part, edits, at, n - 1)
  } else {
    simplify_adds_change(part, edits, at)
  }
}

proof fn simplify_hides_nothing(part: Part, kind: Kind, edits: List<Edit>) {
  require is_sound(part, kind)
  claim if simplify_items(part, edits) returns simple { growth(simple) == growth(edits) }
  claim if simplify_items(part, edits) returns simple {
    every step in edits { step is not :change(_) or simple.has(step) }
  }

  if simplify_items(part, edits) returns simple {
    simplify_keeps_growth(part, kind, edits, edits.size)
    diff_grows(
      part,
      kind,
      simplify_items<Value, Patch>.given(part, edits).after(edits.size).removed,
      simplify_items<Value, Patch>.given(part, edits).after(edits.size).inserted,
    )
    prove every at in 0..edits.size {
      if edits[at] is :change(_) { simple.has(edits[at]) }
    } by {
      simplify_keeps_change(part, edits, at, edits.size)
    }
  }
}

proof fn growth_is_reported(part: Part, edits: [Edit]) {
  claim growth(edits) == 0 or any step in edits { is_reported(part, step) }
}

// The diff of two lists of one size only changes items, and each change is a part's diff.
proof fn change_is_reported(part: Part, edits: [Edit], a: [Value], b: [Value], at: Int) {
  require laws.reports_all(part), a.size == b.size, is_diff(part, moves(edits), a, b, 0)
  require 0 <= at < edits.size, edits[at] is not :keep(_)
  claim edits[at] is :change(_) and is_reported(part, edits[at])
}

internal proof fn list_reports(part: Part, kind: Kind, a: List<Value>, b: List<Value>) {
  require is_sound(part, kind), laws.reports_all(part)
  claim laws.reports<List<Value>, List<Edit>>(job => list(job, part), a, b)

  if diff_items(part, a, b) returns edits and simplify_items(part, edits) returns simple {
    diff_follows_model(part, a, b)
    diff_grows(part, kind, a, b)
    simplify_hides_nothing(part, kind, edits)
    growth_is_reported(part, simple)
    reports_edits(part, simple)
    if a.size == b.size and edits.find_where(step => step is not :keep(_)) is some(at) {
      change_is_reported(part, edits, a, b, at)
    }
  }
}

proof fn reports_first_key(entry: Entry, order: Order, patch: Slots, n: Int) {
  require 0 < n, report_entries<Int, Value, Slot>.given(patch, order, hide, entry).reaches(n)

  spec pairs = in_key_order(patch, order)
  claim if pairs.size > 0 and ask(entry, :report(pairs[0].1)) is not :findings([]) {
    report_entries<Int, Value, Slot>.given(patch, order, hide, entry).after(n).findings.size > 0
  }

  if n > 1 { reports_first_key(entry, order, patch, n - 1) }
}

internal proof fn by_key_reports(entry: Entry, order: Order, a: Table, b: Table) {
  require laws.reports_all(entry)
  claim laws.reports<Table, Slots>(job => by_key(job, order, hide, entry), a, b)

  if diff_entries(a, b, entry) returns patch
      and in_key_order(patch, order) returns pairs
      and not patch.is_empty()
      and report_entries(patch, order, hide, entry) returns listed {
    sorts_every_entry(patch, order, patch.key_at(0))
    spec key = pairs[0].0
    diffs_each_key(entry, a, b, key)
    prove laws.reports(entry, a.get(key), b.get(key))
    reports_first_key(
      entry,
      order,
      patch,
      report_entries<Int, Value, Slot>.given(patch, order, hide, entry).passes(),
    )
    prove listed.size > 0
  }
}
