// No combinator panics, on any job at all, if its parts' differs answer the jobs that they're given
// and report their diffs. Each function here only calls a combinator, so as to make that claim.

part of delta

spec fn answers_job<T, P>(job: Job<T, P>, answer: Answer<T, P>) -> Bool {
  match job.request {
    :diff(_, _, _) => answer.reply is :diffed(_)
    :same(_, _) => answer.reply is :same(_)
    :apply(_, _) => answer.reply is :value(_) | :refused(_)
    :invert(_) => answer.reply is :patch(_)
    :compose(_, _) => answer.reply is :patch(_) | :refused(_)
    :report(_, _) => answer.reply is :findings(_)
    :render(_) => answer.reply is :rendering(_)
    :expected_case(_) => answer.reply is :case(_)
  }
}

spec fn behaves<T: Copy + Owned, P: Copy + Owned>(part: Differ<T, P>) -> Bool {
  laws.reports_all(part) and every job: Job<T, P> { answers_job(job, part(job)) }
}

// A conflict about a whole value is worded from the ordinary report of a part's diff.
proof fn can_word_conflicts(part: Part) {
  require laws.reports_all(part)
  claim every a: Value {
    every b: Value { laws.reports_for(part, a, b, :ordinary) }
  }
}

internal fn leaf_never_panics(
  take job: Job<Value, Leaf<Value>>,
  equal: pure fn(Value, Value) -> Bool,
  format: pure fn(Value) -> Text,
) -> Answer<Value, Leaf<Value>> {
  claim never panics
  claim answers_job(job, result)

  leaf(job, equal, format)
}

internal fn count_never_panics(take job: Job<Int, Count>) -> Answer<Int, Count> {
  claim never panics
  claim answers_job(job, result)

  count(job)
}

internal fn record2_never_panics(
  take job: Job<Value, Record2<Patch, Patch>>,
  apart: pure fn(take Value) -> (Value, Value),
  rebuild: pure fn(take Value, take Value) -> Value,
  names: [Str; 2],
  part1: Part,
  part2: Part,
) -> Answer<Value, Record2<Patch, Patch>> {
  proved require behaves(part1), behaves(part2)
  claim never panics
  claim answers_job(job, result)

  record2(job, apart, rebuild, names[0], part1, names[1], part2)
}

internal fn optional_never_panics(take job: Job<Value?, Slot>, part: Part) -> Answer<Value?, Slot> {
  proved require behaves(part)
  claim never panics
  claim answers_job(job, result)

  optional(job, part)
}

internal fn variant2_never_panics(
  take job: Job<Value, Variant2<Value, Patch, Patch>>,
  apart: pure fn(take Value) -> OneOf2<Value, Value>,
  rebuild: pure fn(take OneOf2<Value, Value>) -> Value,
  names: [Str; 2],
  part1: Part,
  part2: Part,
) -> Answer<Value, Variant2<Value, Patch, Patch>> {
  proved require behaves(part1), behaves(part2)
  claim never panics
  claim answers_job(job, result)

  proof {
    can_word_conflicts(part1)
    can_word_conflicts(part2)
  }

  variant2(job, apart, rebuild, names[0], part1, names[1], part2)
}

internal fn empty_never_panics(take job: Job<(), Empty>) -> Answer<(), Empty> {
  claim never panics
  claim answers_job(job, result)

  empty(job)
}

internal fn record1_never_panics(
  take job: Job<Value, Patch>,
  apart: pure fn(take Value) -> Value,
  rebuild: pure fn(take Value) -> Value,
  name: Str,
  part: Part,
) -> Answer<Value, Patch> {
  proved require behaves(part)
  claim never panics
  claim answers_job(job, result)

  record1(job, apart, rebuild, name, part)
}

internal fn convert_patch_never_panics(
  take job: Job<Value, Patch>,
  unwrap: pure fn(take Patch) -> Patch,
  wrap: pure fn(take Patch) -> Patch,
  part: Part,
) -> Answer<Value, Patch> {
  proved require behaves(part)
  claim never panics
  claim answers_job(job, result)

  convert_patch(job, unwrap, wrap, part)
}

// `next_item` only panics on an empty list, which it's never given. The other two exceptions count
// items, which overflows for a patch of more than 2^31 edits.
internal fn list_never_panics(
  take job: Job<List<Value>, List<Edit>>,
  part: Part,
) -> Answer<List<Value>, List<Edit>> {
  proved require behaves(part)
  claim never panics except [next_item, advance, prelude.Slice.sum]
  claim before next_item<Value>(rest) { rest.size > 0 } except [part]
  claim before next_item<Edit>(rest) { rest.size > 0 } except [part]
  claim answers_job(job, result)

  list(job, part)
}

internal fn map_never_panics(
  take job: Job<Table, Slots>,
  order: Order,
  format: pure fn(Int) -> Text,
  entry: Entry,
) -> Answer<Table, Slots> {
  proved require behaves(entry)
  claim never panics
  claim answers_job(job, result)

  by_key(job, order, format, entry)
}

// Nor do the operations panic, given such a differ.
internal fn operations_never_panic(part: Part, a: Value, b: Value, earlier: Patch?, later: Patch?) {
  proved require behaves(part)
  claim never panics

  _ = diff(part, a, b)
  _ = laws.applied(part, a, earlier)
  _ = invert(part, earlier)
  _ = laws.composed(part, earlier, later)
  _ = changes(part, earlier)
  _ = report(part, earlier)
  _ = show(part, a)
}
