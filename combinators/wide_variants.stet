// Variants of three to six cases. Each is its first case and a nameless variant of the rest.
//
// To diff a wider variant, do the same: group some cases in a OneOf, and give it the name "". Its
// cases are then reported as the variant's own.

part of delta

pub type OneOf3<A, B, C> = first(A) | second(B) | third(C)
pub type OneOf4<A, B, C, D> = first(A) | second(B) | third(C) | fourth(D)
pub type OneOf5<A, B, C, D, E> = first(A) | second(B) | third(C) | fourth(D) | fifth(E)

pub type OneOf6<A, B, C, D, E, F> =
  | first(A)
  | second(B)
  | third(C)
  | fourth(D)
  | fifth(E)
  | sixth(F)

pub type Variant3<T, P1, P2, P3> = Choice<T, OneOf3<P1, P2, P3>>
pub type Variant4<T, P1, P2, P3, P4> = Choice<T, OneOf4<P1, P2, P3, P4>>
pub type Variant5<T, P1, P2, P3, P4, P5> = Choice<T, OneOf5<P1, P2, P3, P4, P5>>
pub type Variant6<T, P1, P2, P3, P4, P5, P6> = Choice<T, OneOf6<P1, P2, P3, P4, P5, P6>>

// Diffs a variant of three cases, as `variant2` does one of two.
pub fn variant3<T, A, B, C, P1, P2, P3>(
  take job: Job<T, Variant3<T, P1, P2, P3>>,
  apart: pure fn(take T) -> OneOf3<A, B, C>,
  rebuild: pure fn(take OneOf3<A, B, C>) -> T,
  name1: Str,
  differ1: Differ<A, P1>,
  name2: Str,
  differ2: Differ<B, P2>,
  name3: Str,
  differ3: Differ<C, P3>,
) -> Answer<T, Variant3<T, P1, P2, P3>> {
  first_or_rest(
    job,
    value => nest3(apart(value)),
    held => rebuild(flatten3(held)),
    change => nest3(change),
    change => flatten3(change),
    name1,
    differ1,
    rest => variant2(rest, all => all, all => all, name2, differ2, name3, differ3),
  )
}

// Diffs a variant of four cases, as `variant2` does one of two.
pub fn variant4<T, A, B, C, D, P1, P2, P3, P4>(
  take job: Job<T, Variant4<T, P1, P2, P3, P4>>,
  apart: pure fn(take T) -> OneOf4<A, B, C, D>,
  rebuild: pure fn(take OneOf4<A, B, C, D>) -> T,
  name1: Str,
  differ1: Differ<A, P1>,
  name2: Str,
  differ2: Differ<B, P2>,
  name3: Str,
  differ3: Differ<C, P3>,
  name4: Str,
  differ4: Differ<D, P4>,
) -> Answer<T, Variant4<T, P1, P2, P3, P4>> {
  first_or_rest(
    job,
    value => nest4(apart(value)),
    held => rebuild(flatten4(held)),
    change => nest4(change),
    change => flatten4(change),
    name1,
    differ1,
    rest => variant3(rest, all => all, all => all, name2, differ2, name3, differ3, name4, differ4),
  )
}

// Diffs a variant of five cases, as `variant2` does one of two.
pub fn variant5<T, A, B, C, D, E, P1, P2, P3, P4, P5>(
  take job: Job<T, Variant5<T, P1, P2, P3, P4, P5>>,
  apart: pure fn(take T) -> OneOf5<A, B, C, D, E>,
  rebuild: pure fn(take OneOf5<A, B, C, D, E>) -> T,
  name1: Str,
  differ1: Differ<A, P1>,
  name2: Str,
  differ2: Differ<B, P2>,
  name3: Str,
  differ3: Differ<C, P3>,
  name4: Str,
  differ4: Differ<D, P4>,
  name5: Str,
  differ5: Differ<E, P5>,
) -> Answer<T, Variant5<T, P1, P2, P3, P4, P5>> {
  first_or_rest(
    job,
    value => nest5(apart(value)),
    held => rebuild(flatten5(held)),
    change => nest5(change),
    change => flatten5(change),
    name1,
    differ1,
    rest => variant4(
      rest,
      all => all,
      all => all,
      name2,
      differ2,
      name3,
      differ3,
      name4,
      differ4,
      name5,
      differ5,
    ),
  )
}

// Diffs a variant of six cases, as `variant2` does one of two.
pub fn variant6<T, A, B, C, D, E, F, P1, P2, P3, P4, P5, P6>(
  take job: Job<T, Variant6<T, P1, P2, P3, P4, P5, P6>>,
  apart: pure fn(take T) -> OneOf6<A, B, C, D, E, F>,
  rebuild: pure fn(take OneOf6<A, B, C, D, E, F>) -> T,
  name1: Str,
  differ1: Differ<A, P1>,
  name2: Str,
  differ2: Differ<B, P2>,
  name3: Str,
  differ3: Differ<C, P3>,
  name4: Str,
  differ4: Differ<D, P4>,
  name5: Str,
  differ5: Differ<E, P5>,
  name6: Str,
  differ6: Differ<F, P6>,
) -> Answer<T, Variant6<T, P1, P2, P3, P4, P5, P6>> {
  first_or_rest(
    job,
    value => nest6(apart(value)),
    held => rebuild(flatten6(held)),
    change => nest6(change),
    change => flatten6(change),
    name1,
    differ1,
    rest => variant5(
      rest,
      all => all,
      all => all,
      name2,
      differ2,
      name3,
      differ3,
      name4,
      differ4,
      name5,
      differ5,
      name6,
      differ6,
    ),
  )
}

// A `variant2` whose second case is the rest, with a patch that has all the cases side by side.
internal fn first_or_rest<T, A, Rest, P, P1, RestChange>(
  take job: Job<T, Choice<T, P>>,
  apart: pure fn(take T) -> OneOf2<A, Rest>,
  rebuild: pure fn(take OneOf2<A, Rest>) -> T,
  nest: pure fn(take P) -> OneOf2<P1, RestChange>,
  flatten: pure fn(take OneOf2<P1, RestChange>) -> P,
  name: Str,
  differ: Differ<A, P1>,
  rest: Differ<Rest, Choice<Rest, RestChange>>,
) -> Answer<T, Choice<T, P>> {
  convert_patch<T, Choice<T, P>, Variant2<T, P1, Choice<Rest, RestChange>>>(
    job,
    patch => match take patch {
      :replaced(before, after) => :replaced(before, after)
      :changed(change) => match take nest(change) {
        :first(inner) => :changed(:first(inner))
        :second(inner) => :changed(:second(:changed(inner)))
      }
    },
    nested => match take nested {
      :replaced(before, after) => :replaced(before, after)
      :changed(:first(inner)) => :changed(flatten(:first(inner)))
      :changed(:second(:changed(inner))) => :changed(flatten(:second(inner)))
      :changed(:second(:replaced(before, after))) => {
        :replaced(rebuild(:second(before)), rebuild(:second(after)))
      }
    },
    pair => variant2(pair, apart, rebuild, name, differ, "", rest),
  )
}

internal fn nest3<A, B, C>(take flat: OneOf3<A, B, C>) -> OneOf2<A, OneOf2<B, C>> {
  match take flat {
    :first(a) => :first(a)
    :second(b) => :second(:first(b))
    :third(c) => :second(:second(c))
  }
}

internal fn flatten3<A, B, C>(take nested: OneOf2<A, OneOf2<B, C>>) -> OneOf3<A, B, C> {
  match take nested {
    :first(a) => :first(a)
    :second(:first(b)) => :second(b)
    :second(:second(c)) => :third(c)
  }
}

internal fn nest4<A, B, C, D>(take flat: OneOf4<A, B, C, D>) -> OneOf2<A, OneOf3<B, C, D>> {
  match take flat {
    :first(a) => :first(a)
    :second(b) => :second(:first(b))
    :third(c) => :second(:second(c))
    :fourth(d) => :second(:third(d))
  }
}

internal fn flatten4<A, B, C, D>(take nested: OneOf2<A, OneOf3<B, C, D>>) -> OneOf4<A, B, C, D> {
  match take nested {
    :first(a) => :first(a)
    :second(:first(b)) => :second(b)
    :second(:second(c)) => :third(c)
    :second(:third(d)) => :fourth(d)
  }
}

internal fn nest5<A, B, C, D, E>(
  take flat: OneOf5<A, B, C, D, E>,
) -> OneOf2<A, OneOf4<B, C, D, E>> {
  match take flat {
    :first(a) => :first(a)
    :second(b) => :second(:first(b))
    :third(c) => :second(:second(c))
    :fourth(d) => :second(:third(d))
    :fifth(e) => :second(:fourth(e))
  }
}

internal fn flatten5<A, B, C, D, E>(
  take nested: OneOf2<A, OneOf4<B, C, D, E>>,
) -> OneOf5<A, B, C, D, E> {
  match take nested {
    :first(a) => :first(a)
    :second(:first(b)) => :second(b)
    :second(:second(c)) => :third(c)
    :second(:third(d)) => :fourth(d)
    :second(:fourth(e)) => :fifth(e)
  }
}

internal fn nest6<A, B, C, D, E, F>(
  take flat: OneOf6<A, B, C, D, E, F>,
) -> OneOf2<A, OneOf5<B, C, D, E, F>> {
  match take flat {
    :first(a) => :first(a)
    :second(b) => :second(:first(b))
    :third(c) => :second(:second(c))
    :fourth(d) => :second(:third(d))
    :fifth(e) => :second(:fourth(e))
    :sixth(f) => :second(:fifth(f))
  }
}

internal fn flatten6<A, B, C, D, E, F>(
  take nested: OneOf2<A, OneOf5<B, C, D, E, F>>,
) -> OneOf6<A, B, C, D, E, F> {
  match take nested {
    :first(a) => :first(a)
    :second(:first(b)) => :second(b)
    :second(:second(c)) => :third(c)
    :second(:third(d)) => :fourth(d)
    :second(:fourth(e)) => :fifth(e)
    :second(:fifth(f)) => :sixth(f)
  }
}
