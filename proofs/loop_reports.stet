// The diff of two lists or two maps reports something, if the diffs of their parts do.

part of delta

// The laws ask this, and not what `changes` lists, since a conflict never spells out all the paths.
internal fn has_findings<T, P>(differ: Differ<T, P>, take change: P, purpose: Purpose) -> Bool {
  not report_change(differ, change, purpose).is_empty()
}

spec fn is_reported(part: Part, step: Edit, purpose: Purpose) -> Bool {
  match step {
    :keep(_) => false
    :insert(_) | :remove(_) => true
    :change(patch) => ask(part, :report(patch, purpose)) is not :findings([])
  }
}

spec fn growth(edits: [Edit]) -> Int { items_left(edits) - items_met(edits) }

// What the diff's edits add to the list's size, after each of its four loops.
proof fn trimming_grows(part: Part, a: List<Value>, b: List<Value>, purpose: Purpose, n: Int) {
  require 0 <= n, diff_items<Value, Patch>.given(part, a, b, purpose).loop(1).reaches(n)
  claim diff_items<Value, Patch>.given(part, a, b, purpose).loop(1).after(n).olds.size == a.size - n
  claim diff_items<Value, Patch>.given(part, a, b, purpose).loop(1).after(n).news.size == b.size - n

  if n > 0 { trimming_grows(part, a, b, purpose, n - 1) }
}

proof fn pairing_grows(part: Part, a: List<Value>, b: List<Value>, purpose: Purpose, n: Int) {
  require 0 <= n, diff_items<Value, Patch>.given(part, a, b, purpose).loop(2).reaches(n)

  spec at_end = diff_items<Value, Patch>.given(part, a, b, purpose).loop(1).passes()
  spec edits = diff_items<Value, Patch>.given(part, a, b, purpose).loop(2).after(n).edits
  spec unread = diff_items<Value, Patch>.given(part, a, b, purpose).loop(2).after(n).news
  claim growth(edits) + unread.size == b.size - at_end - n

  if n == 0 {
    trimming_grows(part, a, b, purpose, at_end)
  } else {
    pairing_grows(part, a, b, purpose, n - 1)
  }
}

proof fn inserting_grows(part: Part, a: List<Value>, b: List<Value>, purpose: Purpose, n: Int) {
  require 0 <= n, diff_items<Value, Patch>.given(part, a, b, purpose).loop(3).reaches(n)

  spec at_end = diff_items<Value, Patch>.given(part, a, b, purpose).loop(1).passes()
  spec edits = diff_items<Value, Patch>.given(part, a, b, purpose).loop(3).after(n).edits
  spec unread = diff_items<Value, Patch>.given(part, a, b, purpose).loop(3).after(n).news
  claim growth(edits) + unread.size == b.size - a.size

  if n == 0 {
    trimming_grows(part, a, b, purpose, at_end)
    pairing_grows(part, a, b, purpose, a.size - at_end)
    return
  }

  inserting_grows(part, a, b, purpose, n - 1)
}

proof fn keeping_grows(part: Part, a: List<Value>, b: List<Value>, purpose: Purpose, n: Int) {
  require 0 <= n, diff_items<Value, Patch>.given(part, a, b, purpose).loop(4).reaches(n)

  spec edits = diff_items<Value, Patch>.given(part, a, b, purpose).loop(4).after(n).edits
  claim growth(edits) == b.size - a.size

  if n == 0 {
    spec inserted = diff_items<Value, Patch>.given(part, a, b, purpose).loop(3).passes()
    inserting_grows(part, a, b, purpose, inserted)
    return
  }

  keeping_grows(part, a, b, purpose, n - 1)
}

proof fn diff_grows(part: Part, a: List<Value>, b: List<Value>, purpose: Purpose) {
  claim if diff_items(part, a, b, purpose) returns edits { growth(edits) == b.size - a.size }

  if diff_items(part, a, b, purpose) returns _ {
    spec kept = diff_items<Value, Patch>.given(part, a, b, purpose).loop(4).passes()
    keeping_grows(part, a, b, purpose, kept)
  }
}

proof fn growth_is_reported(part: Part, edits: [Edit]) {
  claim growth(edits) == 0 or any step in edits { is_reported(part, step, :replacement) }
}

proof fn run_so_far(part: Part, at: Indexes, removed: List<Value>, inserted: List<Value>, n: Int) {
  require 0 <= n, report_run<Value, Patch>.given(part, at, removed, inserted).reaches(n)
  claim if diff_items(part, removed, inserted, :replacement) returns edits and n <= edits.size {
    (every i in 0..n { not is_reported(part, edits[i], :replacement) })
      or report_run<Value, Patch>.given(part, at, removed, inserted).after(n).findings.size > 0
  }

  if n > 0 { run_so_far(part, at, removed, inserted, n - 1) }
}

proof fn reports_run(part: Part, at: Indexes, removed: List<Value>, inserted: List<Value>) {
  claim if report_run(part, at, removed, inserted) returns listed {
    removed.size == inserted.size or listed.size > 0
  }

  if report_run(part, at, removed, inserted) returns _
      and diff_items(part, removed, inserted, :replacement) returns edits {
    diff_grows(part, removed, inserted, :replacement)
    growth_is_reported(part, edits)
    run_so_far(part, at, removed, inserted, edits.size)
  }
}

// Until something is reported, the run that's waiting holds all that the list has grown by.
proof fn report_so_far(part: Part, edits: List<Edit>, purpose: Purpose, n: Int) {
  require 0 <= n <= edits.size, report_items<Value, Patch>.given(part, edits, purpose).reaches(n)

  spec findings = report_items<Value, Patch>.given(part, edits, purpose).after(n).findings
  spec run_start = report_items<Value, Patch>.given(part, edits, purpose).after(n).run_start
  spec removed = report_items<Value, Patch>.given(part, edits, purpose).after(n).removed
  spec inserted = report_items<Value, Patch>.given(part, edits, purpose).after(n).inserted
  claim findings.size > 0 or inserted.size - removed.size == growth(edits[..n])
  claim findings.size > 0 or every i in 0..n {
    edits[i] is not :change(_) or not is_reported(part, edits[i], purpose)
  }

  claim if report_run(part, run_start, removed, inserted) returns listed {
    removed.size == inserted.size or listed.size > 0
  }

  if n > 0 { report_so_far(part, edits, purpose, n - 1) }
  reports_run(part, run_start, removed, inserted)
}

// The diff of two lists of one size only changes items, and each change is a part's diff.
proof fn change_is_reported(
  part: Part,
  edits: [Edit],
  a: [Value],
  b: [Value],
  purpose: Purpose,
  at: Int,
) {
  require laws.reports_all(part), a.size == b.size, is_diff(part, moves(edits), a, b, 0)
  require 0 <= at < edits.size, edits[at] is not :keep(_)
  claim edits[at] is :change(_) and is_reported(part, edits[at], purpose)
}

internal proof fn list_reports(part: Part, a: List<Value>, b: List<Value>, purpose: Purpose) {
  require laws.reports_all(part)
  claim laws.reports_for<List<Value>, List<Edit>>(job => list(job, part), a, b, purpose)

  if diff_items(part, a, b, :ordinary) returns edits
      and report_items(part, edits, purpose) returns _ {
    diff_follows_model(part, a, b)
    diff_grows(part, a, b, :ordinary)
    report_so_far(part, edits, purpose, edits.size)
    if a.size == b.size and edits.find_where(step => step is not :keep(_)) is some(at) {
      change_is_reported(part, edits, a, b, purpose, at)
    }
  }
}

proof fn reports_first_key(entry: Entry, order: Order, patch: Slots, purpose: Purpose, n: Int) {
  require 0 < n,
    report_entries<Int, Value, Slot>.given(patch, order, hide, entry, purpose).reaches(n)

  spec pairs = in_key_order(patch, order)
  claim if pairs.size > 0 and ask(entry, :report(pairs[0].1, purpose)) is not :findings([]) {
    report_entries<Int, Value, Slot>.given(patch, order, hide, entry, purpose)
        .after(n).findings.size
      > 0
  }

  if n > 1 { reports_first_key(entry, order, patch, purpose, n - 1) }
}

internal proof fn by_key_reports(entry: Entry, order: Order, a: Table, b: Table, purpose: Purpose) {
  require laws.reports_all(entry)
  claim laws.reports_for<Table, Slots>(job => by_key(job, order, hide, entry), a, b, purpose)

  if diff_entries(a, b, entry, :ordinary) returns patch
      and in_key_order(patch, order) returns pairs
      and not patch.is_empty()
      and report_entries(patch, order, hide, entry, purpose) returns listed {
    sorts_every_entry(patch, order, patch.key_at(0))
    spec key = pairs[0].0
    diffs_each_key(entry, a, b, key)
    prove laws.reports(entry, a.get(key), b.get(key))
    reports_first_key(
      entry,
      order,
      patch,
      purpose,
      report_entries<Int, Value, Slot>.given(patch, order, hide, entry, purpose).passes(),
    )
    prove listed.size > 0
  }
}
