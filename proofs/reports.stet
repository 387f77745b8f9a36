// Each combinator reports every diff that it makes, if its parts' differs do. A conflict is worded
// from such a report, and `first_difference` would panic on an empty one.

part of proved

import ../laws { reports, reports_all }

pub proof fn reported_diffs_are_listed(differ: Part, a: Value, b: Value) {
  require reports(differ, a, b)
  claim if diff(differ, a, b) returns some(patch) and delta.changes(differ, patch) returns listed {
    listed.size > 0
  }
}

pub proof fn leaf_reports(
  equal: pure fn(Value, Value) -> Bool,
  format: pure fn(Value) -> Text,
  a: Value,
  b: Value,
) {
  claim reports<Value, Leaf<Value>>(job => delta.leaf(job, equal, format), a, b)
}

pub proof fn count_reports(a: Int, b: Int) { claim reports(count, a, b) }

pub proof fn empty_reports() { claim reports(delta.empty, (), ()) }

pub proof fn record1_reports(
  apart: pure fn(take Value) -> Value,
  rebuild: pure fn(take Value) -> Value,
  name: Str,
  part: Part,
  a: Value,
  b: Value,
) {
  require reports_all(part)
  claim reports<Value, Patch>(job => delta.record1(job, apart, rebuild, name, part), a, b)
  claim reports<Value, Patch>(job => delta.convert(job, apart, rebuild, part), a, b)
}

pub proof fn convert_patch_reports(
  unwrap: pure fn(take Patch) -> Patch,
  wrap: pure fn(take Patch) -> Patch,
  part: Part,
  a: Value,
  b: Value,
) {
  require reports_all(part), every patch: Patch { unwrap(wrap(patch)) == patch }
  claim reports<Value, Patch>(job => delta.convert_patch(job, unwrap, wrap, part), a, b)
  claim reports<Value, Named>(job => delta.recursive(job, patch => patch.value, Named, part), a, b)
}

pub proof fn record2_reports(
  apart: pure fn(take Pair) -> Pair,
  rebuild: pure fn(take Value, take Value) -> Pair,
  names: [Str; 2],
  part1: Part,
  part2: Part,
  a: Pair,
  b: Pair,
) {
  require reports_all(part1), reports_all(part2)
  claim reports<Pair, Record2<Patch, Patch>>(
    job => delta.record2(job, apart, rebuild, names[0], part1, names[1], part2),
    a,
    b,
  )
}

pub proof fn record3_reports(
  apart: pure fn(take Three) -> Three,
  rebuild: pure fn(take Value, take Value, take Value) -> Three,
  names: [Str; 3],
  part1: Part,
  part2: Part,
  part3: Part,
  a: Three,
  b: Three,
) {
  require reports_all(part1), reports_all(part2), reports_all(part3)
  claim reports<Three, ThreePatches>(
    job => delta.record3(job, apart, rebuild, names[0], part1, names[1], part2, names[2], part3),
    a,
    b,
  )
}

pub proof fn record4_reports(
  apart: pure fn(take Four) -> Four,
  rebuild: pure fn(take Value, take Value, take Value, take Value) -> Four,
  name: Str,
  part: Part,
  others: Differ<Three, ThreePatches>,
  a: Four,
  b: Four,
) {
  require reports_all(part), reports_all(others)
  claim reports<Four, FourPatches>(
    job => delta.first_and_three(job, apart, rebuild, name, part, others),
    a,
    b,
  )
}

pub proof fn record5_reports(
  apart: pure fn(take Five) -> Five,
  rebuild: pure fn(take Value, take Value, take Value, take Value, take Value) -> Five,
  name: Str,
  part: Part,
  others: Differ<Four, FourPatches>,
  a: Five,
  b: Five,
) {
  require reports_all(part), reports_all(others)
  claim reports<Five, FivePatches>(
    job => delta.first_and_four(job, apart, rebuild, name, part, others),
    a,
    b,
  )
}

pub proof fn record6_reports(
  apart: pure fn(take Six) -> Six,
  rebuild: pure fn(take Value, take Value, take Value, take Value, take Value, take Value) -> Six,
  name: Str,
  part: Part,
  others: Differ<Five, FivePatches>,
  a: Six,
  b: Six,
) {
  require reports_all(part), reports_all(others)
  claim reports<Six, SixPatches>(
    job => delta.first_and_five(job, apart, rebuild, name, part, others),
    a,
    b,
  )
}

pub proof fn optional_reports(part: Part, a: Value?, b: Value?) {
  require reports_all(part)
  claim reports<Value?, Optional<Value, Patch>>(job => delta.optional(job, part), a, b)
}

pub proof fn variant2_reports(
  apart: pure fn(take Either) -> Either,
  rebuild: pure fn(take Either) -> Either,
  names: [Str; 2],
  part1: Part,
  part2: Part,
  a: Either,
  b: Either,
) {
  require reports_all(part1), reports_all(part2)
  require every held: Either { apart(rebuild(held)) == held }
  claim reports<Either, Choice<Either, Change>>(
    job => delta.variant2(job, apart, rebuild, names[0], part1, names[1], part2),
    a,
    b,
  )
}

pub proof fn wider_variant_reports(
  apart: pure fn(take Either) -> Either,
  rebuild: pure fn(take Either) -> Either,
  nest: pure fn(take Change) -> Change,
  flatten: pure fn(take Change) -> Change,
  name: Str,
  part: Part,
  rest: Rest,
  rest_kind: Kind,
  a: Either,
  b: Either,
) {
  require reports_all(part),
    reports_all(rest),
    is_lawful(rest, rest_kind),
    is_variant(rest, rest_kind)
  require every held: Either { apart(rebuild(held)) == held }
  require every change: Change { nest(flatten(change)) == change }
  claim reports<Either, Choice<Either, Change>>(
    job => delta.first_or_rest(job, apart, rebuild, nest, flatten, name, part, rest),
    a,
    b,
  )

  use_equality(rest, rest_kind)
  if apart(a) is :second(x) and apart(b) is :second(y) {
    use_variant(rest, rest_kind, x, y, Patch { one: x, other: y }, Patch { one: x, other: y })
  }
}

pub proof fn list_reports(part: Part, a: List<Value>, b: List<Value>) {
  require reports_all(part)
  claim reports<List<Value>, Items<Value, Patch>>(job => delta.list(job, part), a, b)

  delta.list_reports(part, a, b, :ordinary)
  delta.list_reports(part, a, b, :replacement)
}

pub proof fn map_reports(
  comes_before: pure fn(Int, Int) -> Bool,
  entry: Differ<Value?, Optional<Value, Patch>>,
  a: Map<Int, Value>,
  b: Map<Int, Value>,
) {
  require reports_all(entry)
  claim reports<Map<Int, Value>, Entries<Int, Value, Patch>>(
    job => delta.by_key(job, comes_before, delta.hide, entry),
    a,
    b,
  )

  delta.by_key_reports(entry, comes_before, a, b, :ordinary)
  delta.by_key_reports(entry, comes_before, a, b, :replacement)  // The law covers both purposes.
}
