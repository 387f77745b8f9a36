// Variants of three to six cases keep the laws if their cases' differs do.
//
// A whole one is too large for the prover, so it's proved a case at a time: if the variant of the
// other cases keeps the laws, so does `first_or_rest`, which puts a case before them.

part of proved

import ../delta { Choice, OneOf3, OneOf4, OneOf5, OneOf6, diff }

// `first_or_rest` lifts a replacement of the other cases to one of the whole value. So each step
// assumes, and proves for the next, that only a diff makes one out of nothing, and that it holds
// the two values that were diffed. Its report diffs those again, and gets the same replacement.
spec fn replaces_whole<T: Copy + Owned, P: Copy + Owned>(
  differ: Differ<T, Choice<T, P>>,
  same: laws.Same<T>,
  a: T,
  b: T,
  first: P,
  second: P,
) -> Bool {
  (if diff(differ, a, b) returns some(:replaced(before, after)) {
    same(before, a)
      and same(after, b)
      and if delta.diff_part(differ, before, after, :replacement) returns again {
        again is some(:replaced(one, other)) and identical(one, before) and identical(other, after)
      }
  })
    and (if invert(differ, some(:changed(first))) returns inverse { inverse is some(:changed(_)) })
    and if laws.composed(differ, some(:changed(first)), some(:changed(second))) returns some(both) {
      both is some(:changed(_))
    }
}

type Change = OneOf2<Patch, Patch>

pub proof fn variant2_replaces_whole(
  apart: pure fn(take Either) -> Either,
  rebuild: pure fn(take Either) -> Either,
  names: [Str; 2],
  part1: Part,
  kind1: Kind,
  part2: Part,
  kind2: Kind,
  a: Either,
  b: Either,
  first: Change,
  second: Change,
) {
  require every held: Either { apart(rebuild(held)) == held }
  claim replaces_whole<Either, Change>(
    job => delta.variant2(job, apart, rebuild, names[0], part1, names[1], part2),
    (x, y) => are_same_case(kind1, kind2, apart(x), apart(y)),
    a,
    b,
    first,
    second,
  )
}

type Rest = Differ<Value, Choice<Value, Patch>>

spec fn is_variant(rest: Rest, kind: Kind) -> Bool {
  opaque
  every trial: Trial<Value, Patch> {
    if trial.earlier is some(first) and trial.later is some(second) {
      replaces_whole(rest, (a, b) => kind(a) == kind(b), trial.a, trial.b, first, second)
    }
  }
}

proof fn use_variant(rest: Rest, kind: Kind, a: Value, b: Value, first: Patch, second: Patch) {
  require is_variant(rest, kind)
  claim replaces_whole(rest, (x, y) => kind(x) == kind(y), a, b, first, second)

  spec trial = Trial<Value, Patch> { a, b, earlier: first, later: second }
  prove if trial.earlier is some(one) and trial.later is some(other) {
    replaces_whole(rest, (x, y) => kind(x) == kind(y), trial.a, trial.b, one, other)
  }
}

pub proof fn wider_variant_reaches(
  apart: pure fn(take Either) -> Either,
  rebuild: pure fn(take Either) -> Either,
  nest: pure fn(take Change) -> Change,
  flatten: pure fn(take Change) -> Change,
  name: Str,
  part: Part,
  kind: Kind,
  rest: Rest,
  rest_kind: Kind,
  a: Either,
  b: Either,
) {
  require is_lawful(part, kind), is_lawful(rest, rest_kind), is_variant(rest, rest_kind)
  require every held: Either { apart(rebuild(held)) == held }
  require every change: Change { nest(flatten(change)) == change }
  claim laws.reaches<Either, Choice<Either, Change>>(
    job => delta.first_or_rest(job, apart, rebuild, nest, flatten, name, part, rest),
    (x, y) => are_same_case(kind, rest_kind, apart(x), apart(y)),
    a,
    b,
  )

  use_equality(part, kind)
  use_equality(rest, rest_kind)
  if apart(a) is :first(x) and apart(b) is :first(y) { use_laws(part, kind, none, none, x, y) }
  if apart(a) is :second(x) and apart(b) is :second(y) {
    use_laws(rest, rest_kind, none, none, x, y)
    use_variant(rest, rest_kind, x, y, Patch { one: x, other: y }, Patch { one: x, other: y })
  }
}

pub proof fn wider_variant_undoes(
  apart: pure fn(take Either) -> Either,
  rebuild: pure fn(take Either) -> Either,
  nest: pure fn(take Change) -> Change,
  flatten: pure fn(take Change) -> Change,
  name: Str,
  part: Part,
  kind: Kind,
  rest: Rest,
  rest_kind: Kind,
  patch: Choice<Either, Change>?,
  a: Either,
  b: Either,
) {
  require is_lawful(part, kind), is_lawful(rest, rest_kind), is_variant(rest, rest_kind)
  require every held: Either { apart(rebuild(held)) == held }
  require every change: Change { nest(flatten(change)) == change }
  claim laws.is_fair<Either, Choice<Either, Change>>(
    job => delta.first_or_rest(job, apart, rebuild, nest, flatten, name, part, rest),
    (x, y) => are_same_case(kind, rest_kind, apart(x), apart(y)),
    patch,
    a,
    b,
  )
  claim laws.undoes<Either, Choice<Either, Change>>(
    job => delta.first_or_rest(job, apart, rebuild, nest, flatten, name, part, rest),
    (x, y) => are_same_case(kind, rest_kind, apart(x), apart(y)),
    patch,
    a,
    b,
  )

  use_equality(part, kind)
  use_equality(rest, rest_kind)
  if patch is some(:changed(change)) {
    if nest(change) is :first(inner) and apart(a) is :first(x) and apart(b) is :first(y) {
      use_laws(part, kind, inner, none, x, y)
    }

    if nest(change) is :second(inner) {
      use_variant(rest, rest_kind, inner.one, inner.one, inner, inner)
      if apart(a) is :second(x) and apart(b) is :second(y) {
        use_laws(rest, rest_kind, some(:changed(inner)), none, x, y)
      }
    }
  }
}

pub proof fn wider_variant_composes(
  apart: pure fn(take Either) -> Either,
  rebuild: pure fn(take Either) -> Either,
  nest: pure fn(take Change) -> Change,
  flatten: pure fn(take Change) -> Change,
  name: Str,
  part: Part,
  kind: Kind,
  rest: Rest,
  rest_kind: Kind,
  earlier: Choice<Either, Change>?,
  later: Choice<Either, Change>?,
  start: Either,
) {
  require is_lawful(part, kind), is_lawful(rest, rest_kind), is_variant(rest, rest_kind)
  require every held: Either { apart(rebuild(held)) == held }
  require every change: Change { nest(flatten(change)) == change }

  spec holds = laws.composes<Either, Choice<Either, Change>>(
    job => delta.first_or_rest(job, apart, rebuild, nest, flatten, name, part, rest),
    (x, y) => are_same_case(kind, rest_kind, apart(x), apart(y)),
    earlier,
    later,
    start,
  )
  claim holds

  use_equality(part, kind)
  use_equality(rest, rest_kind)
  if earlier is some(:changed(change)) {
    if nest(change) is :first(first) and apart(start) is :first(a) {
      if later is some(:changed(next)) and nest(next) is :first(second) {
        use_laws(part, kind, first, second, a, a)
      }

      if later is some(:replaced(whole, _)) and apart(whole) is :first(middle) {
        use_laws(part, kind, first, none, a, middle)
      }
    }

    if nest(change) is :second(first) {
      use_variant(rest, rest_kind, first.one, first.one, first, first)
      if later is some(:changed(next)) and nest(next) is :second(second) {
        use_variant(rest, rest_kind, first.one, first.one, first, second)
        if apart(start) is :second(a) {
          use_laws(rest, rest_kind, some(:changed(first)), some(:changed(second)), a, a)
        }
      }

      if later is some(:replaced(whole, _))
          and apart(whole) is :second(middle)
          and apart(start) is :second(a) {
        use_laws(rest, rest_kind, some(:changed(first)), none, a, middle)
      }
    }
  }

  // The prover reaches its limit on all of these at once.
  if earlier is some(:changed(change)) {
    if later is not some(:changed(_)) {
      prove holds
    } else if nest(change) is :first(_) {
      prove holds
    } else {
      prove holds
    }
  }
}

pub proof fn wider_variant_replaces_whole(
  apart: pure fn(take Either) -> Either,
  rebuild: pure fn(take Either) -> Either,
  nest: pure fn(take Change) -> Change,
  flatten: pure fn(take Change) -> Change,
  name: Str,
  part: Part,
  kind: Kind,
  rest: Rest,
  rest_kind: Kind,
  a: Either,
  b: Either,
  first: Change,
  second: Change,
) {
  require is_lawful(part, kind), is_lawful(rest, rest_kind), is_variant(rest, rest_kind)
  require every held: Either { apart(rebuild(held)) == held }
  require every change: Change { nest(flatten(change)) == change }
  claim replaces_whole<Either, Change>(
    job => delta.first_or_rest(job, apart, rebuild, nest, flatten, name, part, rest),
    (x, y) => are_same_case(kind, rest_kind, apart(x), apart(y)),
    a,
    b,
    first,
    second,
  )

  if apart(a) is :second(x) and apart(b) is :second(y) {
    use_variant(rest, rest_kind, x, y, Patch { one: x, other: y }, Patch { one: x, other: y })
  }

  if nest(first) is :second(one) {
    use_variant(rest, rest_kind, one.one, one.one, one, one)
    if nest(second) is :second(other) { use_variant(rest, rest_kind, one.one, one.one, one, other) }
  }
}

// The steps above take it that regrouping the cases loses nothing.
pub proof fn cases_regroup(
  three: OneOf3<Int, Int, Int>,
  four: OneOf4<Int, Int, Int, Int>,
  five: OneOf5<Int, Int, Int, Int, Int>,
  six: OneOf6<Int, Int, Int, Int, Int, Int>,
) {
  claim delta.flatten3(delta.nest3(three)) == three
  claim delta.flatten4(delta.nest4(four)) == four
  claim delta.flatten5(delta.nest5(five)) == five
  claim delta.flatten6(delta.nest6(six)) == six
}

pub proof fn cases_ungroup(
  three: OneOf2<Int, OneOf2<Int, Int>>,
  four: OneOf2<Int, OneOf3<Int, Int, Int>>,
  five: OneOf2<Int, OneOf4<Int, Int, Int, Int>>,
  six: OneOf2<Int, OneOf5<Int, Int, Int, Int, Int>>,
) {
  claim delta.nest3(delta.flatten3(three)) == three
  claim delta.nest4(delta.flatten4(four)) == four
  claim delta.nest5(delta.flatten5(five)) == five
  claim delta.nest6(delta.flatten6(six)) == six
}
