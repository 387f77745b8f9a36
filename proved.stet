// Proofs that a combinator keeps the laws in laws.stet if its parts' differs do. Users can't import
// this file.
//
// The parts' differs are parameters, of which a proof knows nothing but the laws.

import ./delta { Empty, Entries, Items, Leaf, OneOf2, Optional, Record2, Variant2, invert }
import ./laws { Kind, Part, Patch, Trial, Value }
import ./laws { answers, applied, end_alike, is_lawful, passes, same_items, use_equality, use_laws }

part proofs/counts, proofs/wide_records, proofs/wide_variants, proofs/reports

// The harm of a missed conflict is that content is overwritten and lost. Then two different values
// would be patched to the same one.
pub proof fn no_content_is_lost(differ: Part, kind: Kind, patch: Patch?, a: Value, b: Value) {
  require is_lawful(differ, kind)
  claim if applied(differ, a, patch) returns some(end)
      and applied(differ, b, patch) returns some(other_end)
      and kind(end) == kind(other_end)
      and invert(differ, patch) returns inverse
      and applied(differ, end, inverse) returns _ {
    kind(a) == kind(b)
  }

  if applied(differ, a, patch) returns some(end) {
    use_laws(differ, kind, patch, none, a, end)
    use_laws(differ, kind, patch, none, b, end)
  }
}

// A part with a loose equality and a format that shows nothing.
fn hidden_parity(take job: delta.Job<Value, Patch>) -> delta.Answer<Value, Patch> {
  delta.convert_patch(
    job,
    patch => Leaf { before: patch.one, after: patch.other },
    (leaf: Leaf<Value>) => Patch { one: leaf.before, other: leaf.after },
    inner => delta.leaf(inner, (a, b) => parity(a) == parity(b), _ => "***"),
  )
}

fn parity(value: Value) -> Value { Value { id: value.id & 1 } }

// The proofs here would say nothing if no part could be what they assume.
pub proof fn a_part_can_be_lawful(trial: Trial<Value, Patch>) {
  claim passes(hidden_parity, (a, b) => parity(a) == parity(b), trial)
  claim laws.answers_on(hidden_parity, trial)
  claim reports(hidden_parity, trial.a, trial.b)
}

pub proof fn leaf_is_lawful(
  equal: pure fn(Value, Value) -> Bool,
  format: pure fn(Value) -> Text,
  kind: Kind,
  trial: Trial<Value, Leaf<Value>>,
) {
  require every a: Value {
    every b: Value { equal(a, b) == (kind(a) == kind(b)) }
  }

  claim passes(job => delta.leaf(job, equal, format), equal, trial)
}

pub proof fn leaf_refuses_other_content(
  equal: pure fn(Value, Value) -> Bool,
  format: pure fn(Value) -> Text,
  value: Value,
  patch: Leaf<Value>,
) {
  claim if applied<Value, Leaf<Value>>(
    job => delta.leaf(job, equal, format),
    value,
    patch,
  ) returns end {
    end == if equal(patch.before, value) { some(patch.after) } else { none }
  }
}

pub proof fn plain_refuses_other_content(value: Int, before: Int, after: Int) {
  claim if applied<Int, Leaf<Int>>(delta.plain, value, Leaf { before, after }) returns patched {
    patched == if value == before { some(after) } else { none }
  }
}

pub proof fn plain_is_lawful(trial: Trial<Int, Leaf<Int>>) {
  claim passes(delta.plain, (a, b) => a == b, trial)
}

pub proof fn text_is_lawful(trial: Trial<Text, Leaf<Text>>) {
  claim passes(delta.text, (a, b) => a == b, trial)
}

// `identical` tells 0 from -0, and takes any two NaNs to be the same.
pub proof fn float_is_lawful(trial: Trial<F64, Leaf<F64>>) {
  claim passes(delta.float, (a, b) => identical(a, b), trial)
}

pub proof fn empty_is_lawful(trial: Trial<(), Empty>) {
  claim passes(delta.empty, (_, _) => true, trial)
}

pub proof fn convert_is_lawful(
  apart: pure fn(take Value) -> Value,
  rebuild: pure fn(take Value) -> Value,
  part: Part,
  kind: Kind,
  trial: Trial<Value, Patch>,
) {
  require is_lawful(part, kind), every held: Value { apart(rebuild(held)) == held }
  claim passes(
    job => delta.convert(job, apart, rebuild, part),
    (a, b) => kind(apart(a)) == kind(apart(b)),
    trial,
  )

  use_laws(part, kind, trial.earlier, trial.later, apart(trial.a), apart(trial.b))
}

pub proof fn convert_patch_is_lawful(
  unwrap: pure fn(take Patch) -> Patch,
  wrap: pure fn(take Patch) -> Patch,
  part: Part,
  kind: Kind,
  trial: Trial<Value, Patch>,
) {
  require is_lawful(part, kind), every patch: Patch { unwrap(wrap(patch)) == patch }
  claim passes(
    job => delta.convert_patch(job, unwrap, wrap, part),
    (a, b) => kind(a) == kind(b),
    trial,
  )

  use_laws(part, kind, trial.earlier.map(unwrap), trial.later.map(unwrap), trial.a, trial.b)
}

pub type Named = distinct Box<Patch>

pub proof fn recursive_is_lawful(part: Part, kind: Kind, trial: Trial<Value, Named>) {
  require is_lawful(part, kind)
  claim passes(
    job => delta.recursive(job, patch => patch.value, Named, part),
    (a, b) => kind(a) == kind(b),
    trial,
  )

  use_laws(part, kind, trial.earlier?.value.value, trial.later?.value.value, trial.a, trial.b)
}

pub proof fn record1_is_lawful(
  apart: pure fn(take Value) -> Value,
  rebuild: pure fn(take Value) -> Value,
  name: Str,
  part: Part,
  kind: Kind,
  trial: Trial<Value, Patch>,
) {
  require is_lawful(part, kind), every held: Value { apart(rebuild(held)) == held }
  claim passes(
    job => delta.record1(job, apart, rebuild, name, part),
    (a, b) => kind(apart(a)) == kind(apart(b)),
    trial,
  )

  use_laws(part, kind, trial.earlier, trial.later, apart(trial.a), apart(trial.b))
}

type Pair = (Value, Value)

pub proof fn record2_is_lawful(
  apart: pure fn(take Pair) -> Pair,
  rebuild: pure fn(take Value, take Value) -> Pair,
  names: [Str; 2],
  part1: Part,
  kind1: Kind,
  part2: Part,
  kind2: Kind,
  trial: Trial<Pair, Record2<Patch, Patch>>,
) {
  require is_lawful(part1, kind1), is_lawful(part2, kind2)
  require every fields: Pair { apart(rebuild(fields.0, fields.1)) == fields }

  claim passes(
    job => delta.record2(job, apart, rebuild, names[0], part1, names[1], part2),
    (a, b) => kind1(apart(a).0) == kind1(apart(b).0) and kind2(apart(a).1) == kind2(apart(b).1),
    trial,
  )

  use_laws(part1, kind1, trial.earlier?.0, trial.later?.0, apart(trial.a).0, apart(trial.b).0)
  use_laws(part2, kind2, trial.earlier?.1, trial.later?.1, apart(trial.a).1, apart(trial.b).1)
}

pub proof fn optional_is_lawful(
  part: Part,
  kind: Kind,
  trial: Trial<Value?, Optional<Value, Patch>>,
) {
  require is_lawful(part, kind)
  claim passes(
    job => delta.optional(job, part),
    (a, b) => end_alike((x, y) => kind(x) == kind(y), a, b),
    trial,
  )

  use_equality(part, kind)
  if trial.a is some(a) {
    if trial.b is some(b) { use_laws(part, kind, none, none, a, b) }
    if trial.earlier is some(:changed(first)) {
      if trial.b is some(b) { use_laws(part, kind, first, none, a, b) }
      if trial.later is some(:changed(second)) { use_laws(part, kind, first, second, a, a) }
      if trial.later is some(:replaced(some(middle), _)) {
        use_laws(part, kind, first, none, a, middle)
      }
    }
  }
}

type Either = OneOf2<Value, Value>

spec fn are_same_case(kind1: Kind, kind2: Kind, a: Either, b: Either) -> Bool {
  match a {
    :first(x) => b is :first(y) and kind1(x) == kind1(y)
    :second(x) => b is :second(y) and kind2(x) == kind2(y)
  }
}

pub proof fn variant2_is_lawful(
  apart: pure fn(take Either) -> Either,
  rebuild: pure fn(take Either) -> Either,
  names: [Str; 2],
  part1: Part,
  kind1: Kind,
  part2: Part,
  kind2: Kind,
  trial: Trial<Either, Variant2<Either, Patch, Patch>>,
) {
  require is_lawful(part1, kind1), is_lawful(part2, kind2)
  require every held: Either { apart(rebuild(held)) == held }

  claim passes(
    job => delta.variant2(job, apart, rebuild, names[0], part1, names[1], part2),
    (a, b) => are_same_case(kind1, kind2, apart(a), apart(b)),
    trial,
  )

  use_equality(part1, kind1)
  use_equality(part2, kind2)
  if apart(trial.a) is :first(a) {
    if apart(trial.b) is :first(b) { use_laws(part1, kind1, none, none, a, b) }
    if trial.earlier is some(:changed(:first(first))) {
      if apart(trial.b) is :first(b) { use_laws(part1, kind1, first, none, a, b) }
      if trial.later is some(:changed(:first(second))) {
        use_laws(part1, kind1, first, second, a, a)
      }

      if trial.later is some(:replaced(whole, _)) and apart(whole) is :first(middle) {
        use_laws(part1, kind1, first, none, a, middle)
      }
    }
  }

  if apart(trial.a) is :second(a) {
    if apart(trial.b) is :second(b) { use_laws(part2, kind2, none, none, a, b) }
    if trial.earlier is some(:changed(:second(first))) {
      if apart(trial.b) is :second(b) { use_laws(part2, kind2, first, none, a, b) }
      if trial.later is some(:changed(:second(second))) {
        use_laws(part2, kind2, first, second, a, a)
      }

      if trial.later is some(:replaced(whole, _)) and apart(whole) is :second(middle) {
        use_laws(part2, kind2, first, none, a, middle)
      }
    }
  }
}

pub proof fn list_is_lawful(
  part: Part,
  kind: Kind,
  trial: Trial<List<Value>, Items<Value, Patch>>,
) {
  require is_lawful(part, kind), answers(part)
  claim passes(job => delta.list(job, part), (a, b) => same_items(kind, a, b), trial)

  delta.list_reaches(part, kind, trial.a, trial.b)
  delta.list_compares(part, kind, trial.a, trial.b)
  delta.list_is_fair(part, kind, trial.earlier, trial.a, trial.b)
  delta.list_undoes(part, kind, trial.earlier, trial.a, trial.b)
  delta.list_composes(part, kind, trial.earlier, trial.later, trial.a)
}

// `map` only calls `by_key`, with `optional` as the differ of what each key holds. The ordering may
// be any function at all.
pub proof fn map_is_lawful(
  comes_before: pure fn(Int, Int) -> Bool,
  entry: Differ<Value?, Optional<Value, Patch>>,
  kind: pure fn(Value?) -> Value?,
  trial: Trial<Map<Int, Value>, Entries<Int, Value, Patch>>,
) {
  require is_lawful(entry, kind)
  claim passes(
    job => delta.by_key(job, comes_before, delta.hide, entry),
    (a, b) => laws.same_entries(kind, a, b),
    trial,
  )

  delta.by_key_is_lawful(entry, kind, comes_before, trial)
}

// This holds for any way to get an id, and whatever the differs of the ids and the items do.
pub proof fn edits_follow_ids(
  named: Kind,
  comes_before: pure fn(Int, Int) -> Bool,
  ids: Differ<Int, Leaf<Int>>,
  entry: Differ<Value?, Optional<Value, Patch>>,
  trial: delta.IdTrial,
) {
  claim delta.follows_ids(named, comes_before, ids, entry, trial)

  delta.apply_follows_ids(named, comes_before, ids, entry, trial)
}
