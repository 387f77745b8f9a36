// Lists, which are patched by a script of edits.

part of delta

// A longer run than one `:keep` can count takes several.
pub type ItemEdit<T, P> = keep(count: u32) | insert(T) | remove(T) | change(P)

// The patch for a list goes through all of it from the front. So it expects the list's size,
// without which its positions could mean other items.
pub type Items<T, P> = List<ItemEdit<T, P>>

// Diffs a list by position. One run of items that's added or removed anywhere is found as such, but
// items that shift for any other reason are each changed. If items have ids, use `list_by_id`.
pub fn list<T: Copy, P>(
  take job: Job<List<T>, Items<T, P>>,
  differ: Differ<T, P>,
) -> Answer<List<T>, Items<T, P>> {
  answer(
    job,
    on_diff: (before, after, purpose) => {
      edits = diff_items(differ, before, after, purpose)
      if edits.all(step => step is :keep(_)) { none } else { edits }
    },
    on_same: (a, b) => are_same_items(differ, a, b),
    on_apply: (items, edits) => apply_items(differ, items, edits),
    on_invert: edits => invert_items(differ, edits),
    on_compose: (earlier, later) => compose_items(differ, earlier, later),
    on_report: (edits, purpose) => report_items(differ, edits, purpose),
    on_render: items => render_items(differ, items),
  )
}

fn render_items<T, P>(differ: Differ<T, P>, take items: List<T>) -> Rendering {
  var written = List<Rendering>()
  for item in take items { written.push(render(differ, item)) }
  enclosed("[", written, "]")
}

// How many items an edit covers in the list that it's applied to, and in the result.
fn ItemEdit.size_before(self) -> u32 {
  match self {
    :keep(count) => count
    :insert(_) => 0
    :remove(_) | :change(_) => 1
  }
}

fn ItemEdit.size_after(self) -> u32 {
  match self {
    :keep(count) => count
    :remove(_) => 0
    :insert(_) | :change(_) => 1
  }
}

spec fn items_met<T, P>(edits: [ItemEdit<T, P>]) -> Int {
  edits.sum(step => Int(step.size_before()))
}

spec fn items_left<T, P>(edits: [ItemEdit<T, P>]) -> Int {
  edits.sum(step => Int(step.size_after()))
}

fn push_edit<T, P>(edit edits: Items<T, P>, take step: ItemEdit<T, P>) {
  claim identical(moves(edits), moves(old edits) + moves_of(step))

  if step is :keep(more)
      and edits.last() is some(:keep(kept))
      and kept.checked_add(more) is some(all) {
    edits[edits.size - 1] = :keep(all)
  } else {
    edits.push(step)
  }
}

fn expect_size<T, P>(edits: [ItemEdit<T, P>], found: Int) fails Difference {
  expected = edits.sum(step => Int(step.size_before()))
  if expected != found {
    fail Difference { expected: size_text(expected), found: size_text(found) }
  }
}

fn expect_item<T, P>(differ: Differ<T, P>, take expected: T, take found: T) fails Difference {
  change = take diff(differ, expected, found) else return
  fail first_difference(report_change(differ, change, :ordinary))
}

fn are_same_items<T, P>(differ: Differ<T, P>, take a: List<T>, take b: List<T>) -> Bool {
  if a.size != b.size { return false }

  var ones = take a, others = take b
  while take (ones.pop(), others.pop()) is (some(one), some(other)) {
    if not are_same(differ, one, other) { return false }
  }

  true
}

// No item is diffed twice, or in a tree of lists each node could be diffed with every other. So the
// run at the end is found by `are_same`.
fn diff_items<T: Copy, P>(
  differ: Differ<T, P>,
  take before: List<T>,
  take after: List<T>,
  purpose: Purpose,
) -> Items<T, P> {
  var olds = take before, news = take after, same_at_end = 0
  while olds.size != news.size
      and olds.last() is some(a)
      and news.last() is some(b)
      and are_same(differ, a, b) {
    _ = olds.pop()
    _ = news.pop()
    same_at_end += 1
  }

  var edits = Items<T, P>()
  news.reverse()
  for item in take olds {
    push_edit(edit edits, match take news.pop() {
      none => :remove(item)
      some(other) => if take diff_part(differ, item, other, purpose) is some(change) {
        :change(change)
      } else {
        :keep(1)
      }
    })
  }

  while take news.pop() is some(item) { edits.push(:insert(item)) }
  for _ in 0..same_at_end { push_edit(edit edits, :keep(1)) }
  edits
}

fn apply_items<T, P>(differ: Differ<T, P>, take items: List<T>, take edits: Items<T, P>) -> List<T>
    fails Difference {
  // No patch, valid or not, runs past the end of the list.
  claim before next_item<T>(rest) { rest.size > 0 } except [differ]

  expect_size(edits, items.size)

  var patched = List<T>(), unread = take items, index = 0
  unread.reverse()
  for at, step in take edits {
    invariant index == items_met((old edits)[..at]) and index + unread.size == items_met(old edits)

    covered = step.size_before()
    match take step {
      :keep(count) => for done in 0..count {
        invariant index + done + unread.size == items_met(old edits)

        patched.push(next_item(edit unread))
      }
      :insert(item) => patched.push(item)
      :remove(item) => expect_item(differ, item, next_item(edit unread))
      :change(change) => patched.push(apply_change(differ, next_item(edit unread), change))
    } catch e {
      fail e.held().under(:index(index))
    }

    index += covered
  }

  patched
}

fn next_item<T>(edit reversed: List<T>) -> T {
  take reversed.pop() else panic("the sizes were checked")
}

fn invert_items<T, P>(differ: Differ<T, P>, take edits: Items<T, P>) -> Items<T, P> {
  var inverse = Items<T, P>()
  for step in take edits {
    inverse.push(match take step {
      :keep(count) => :keep(count)
      :insert(item) => :remove(item)
      :remove(item) => :insert(item)
      :change(change) => :change(invert_change(differ, change))
    })
  }

  inverse
}

// Goes through the list that lies between the two patches, pairing the edit that leaves each item
// with the edit that meets it.
fn compose_items<T, P>(
  differ: Differ<T, P>,
  take earlier: Items<T, P>,
  take later: Items<T, P>,
) -> Items<T, P> fails Difference {
  // No later patch, valid or not, runs past the end of the earlier one.
  claim before next_item<ItemEdit<T, P>>(rest) { rest.size > 0 } except [differ]

  expect_size(later, earlier.sum(step => Int(step.size_after())))

  var both = Items<T, P>(), unread = take earlier, index = 0
  unread.reverse()
  for at, step in take later {
    invariant index == items_met((old later)[..at])
    invariant index + items_left(unread) == items_met(old later)

    covered = step.size_before()
    match take step {
      :insert(item) => both.push(:insert(item))
      :keep(count) => {
        var left = count
        while left > 0 {
          invariant left <= count
            and index + count - left + items_left(unread) == items_met(old later)
          decreases left

          first = next_edit(edit unread, edit both, left)
          left -= first.size_after()
          push_edit(edit both, first)
        }
      }
      :change(second) => match take next_edit(edit unread, edit both, 1) {
        :insert(item) => both.push(:insert(apply_change(differ, item, second)))
        :change(first) => both.push(:change(compose_change(differ, first, second)))
        else => both.push(:change(second))
      }
      :remove(expected) => match take next_edit(edit unread, edit both, 1) {
        :insert(item) => expect_item(differ, expected, item)
        :change(first) => {
          undo = invert_change(differ, first)
          both.push(:remove(apply_change(differ, expected, undo) catch e { fail e.swapped() }))
        }
        else => both.push(:remove(expected))
      }
    } catch e {
      fail e.held().under(:index(index))
    }

    index += covered
  }

  while take unread.pop() is some(step) { push_edit(edit both, step) }
  both
}

// Returns the next edit that leaves any items, cut down to leave at most `most`. Those before it
// are no concern of the later patch, and go straight into `both`.
fn next_edit<T, P>(
  edit reversed: Items<T, P>,
  edit both: Items<T, P>,
  most: u32,
) -> ItemEdit<T, P> {
  require most > 0
  spec unread = pending(old reversed)
  claim before next_item<ItemEdit<T, P>>(rest) { items_left(old reversed) == 0 or rest.size > 0 }
  claim 0 < result.size_after() <= most
  claim items_left(reversed) == items_left(old reversed) - result.size_after()
  claim identical(moves(both), moves(old both) + unread[..removals(unread)])
  claim identical(moves_of(result) + pending(reversed), unread[removals(unread)..])
  claim removals(unread) < unread.size and identical(move_of(result), unread[removals(unread)])
  claim terminates

  loop {
    spec passed = unread.size - pending(reversed).size

    invariant items_left(reversed) == items_left(old reversed)
    invariant 0 <= passed <= removals(unread)
    invariant identical(moves(both), moves(old both) + unread[..passed])
    invariant identical(pending(reversed), unread[passed..])
    decreases reversed.size

    step = next_item(edit reversed)
    if step is :keep(count) and count > most {
      reversed.push(:keep(count - most))
      return :keep(most)
    }

    if step.size_after() > 0 { return step }
    push_edit(edit both, step)
  }
}

// How far a report has got through the list before the patch, and the list after it.
type Indexes { before: Int = 0, after: Int = 0 }

fn Indexes.past<T, P>(self, step: ItemEdit<T, P>) -> Indexes {
  var next = self
  advance(edit next.before, step.size_before())
  advance(edit next.after, step.size_after())
  next
}

// Reports each run of removals and insertions as the diff of their items, since a composed patch
// may put back what it took out.
fn report_items<T: Copy, P>(
  differ: Differ<T, P>,
  take edits: Items<T, P>,
  purpose: Purpose,
) -> List<Finding> {
  var findings = List<Finding>(), at = Indexes {}
  var run_start = at, removed = List<T>(), inserted = List<T>()
  for step in take edits {
    next = at.past(step)
    match take step {
      :remove(item) => removed.push(item)
      :insert(item) => inserted.push(item)
      other => {
        findings.append(
          report_run(differ, run_start, replace(edit removed, []), replace(edit inserted, []))
        )
        findings.append(report_edit(differ, at, other, purpose))
        run_start = next
      }
    }

    at = next
  }

  findings.append(report_run(differ, run_start, removed, inserted))
  with_sizes(at.before, at.after, findings)
}

fn report_run<T: Copy, P>(
  differ: Differ<T, P>,
  start: Indexes,
  take removed: List<T>,
  take inserted: List<T>,
) -> List<Finding> {
  var findings = List<Finding>(), at = start
  for step in take diff_items(differ, removed, inserted, :replacement) {
    next = at.past(step)
    findings.append(report_edit(differ, at, step, :replacement))
    at = next
  }

  findings
}

fn report_edit<T, P>(
  differ: Differ<T, P>,
  at: Indexes,
  take step: ItemEdit<T, P>,
  purpose: Purpose,
) -> List<Finding> {
  place = Step.index(if step is :remove(_) { at.before } else { at.after })
  all_under(place, match take step {
    :keep(_) => []
    :insert(item) => [:here(none, render(differ, item).as_text())]
    :remove(item) => [:here(render(differ, item).as_text(), none)]
    :change(change) => all_held(report_change(differ, change, purpose))
  })
}

// This stands alone so that `list_never_panics` can allow its overflow and nothing else.
fn advance(edit index: Int, count: u32) { index += count }
