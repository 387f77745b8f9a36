// Records of three to six fields. Each is its first field and a nameless record of the rest.
//
// To diff a wider record, do the same: group some fields in a tuple, and give it the name "". Its
// fields are then reported as the record's own.

part of delta

pub type Record3<P1, P2, P3> = (P1?, P2?, P3?)
pub type Record4<P1, P2, P3, P4> = (P1?, P2?, P3?, P4?)
pub type Record5<P1, P2, P3, P4, P5> = (P1?, P2?, P3?, P4?, P5?)
pub type Record6<P1, P2, P3, P4, P5, P6> = (P1?, P2?, P3?, P4?, P5?, P6?)

// Diffs a record of three fields, as `record2` does one of two.
pub fn record3<T, A, B, C, P1, P2, P3>(
  take job: Job<T, Record3<P1, P2, P3>>,
  apart: pure fn(take T) -> (A, B, C),
  rebuild: pure fn(take A, take B, take C) -> T,
  name1: Str,
  differ1: Differ<A, P1>,
  name2: Str,
  differ2: Differ<B, P2>,
  name3: Str,
  differ3: Differ<C, P3>,
) -> Answer<T, Record3<P1, P2, P3>> {
  convert_patch(
    job,
    patch => (patch.0, some((patch.1, patch.2))),
    nested => {
      (b, c) = take nested.1 else (none, none)
      (nested.0, b, c)
    },
    pair => record2(
      pair,
      value => {
        (a, b, c) = apart(value)
        (a, (b, c))
      },
      (a, rest) => rebuild(a, rest.0, rest.1),
      name1,
      differ1,
      "",
      rest => record2(rest, all => all, (b, c) => (b, c), name2, differ2, name3, differ3),
    ),
  )
}

// Diffs a record of four fields, as `record2` does one of two.
pub fn record4<T, A, B, C, D, P1, P2, P3, P4>(
  take job: Job<T, Record4<P1, P2, P3, P4>>,
  apart: pure fn(take T) -> (A, B, C, D),
  rebuild: pure fn(take A, take B, take C, take D) -> T,
  name1: Str,
  differ1: Differ<A, P1>,
  name2: Str,
  differ2: Differ<B, P2>,
  name3: Str,
  differ3: Differ<C, P3>,
  name4: Str,
  differ4: Differ<D, P4>,
) -> Answer<T, Record4<P1, P2, P3, P4>> {
  first_and_three(
    job,
    apart,
    rebuild,
    name1,
    differ1,
    rest => record3(
      rest,
      all => all,
      (b, c, d) => (b, c, d),
      name2,
      differ2,
      name3,
      differ3,
      name4,
      differ4,
    ),
  )
}

// Takes the other fields' differ as a parameter, so that it can be proved for any lawful one.
internal fn first_and_three<T, A, B, C, D, P1, P2, P3, P4>(
  take job: Job<T, Record4<P1, P2, P3, P4>>,
  apart: pure fn(take T) -> (A, B, C, D),
  rebuild: pure fn(take A, take B, take C, take D) -> T,
  name: Str,
  differ: Differ<A, P1>,
  others: Differ<(B, C, D), Record3<P2, P3, P4>>,
) -> Answer<T, Record4<P1, P2, P3, P4>> {
  convert_patch(
    job,
    patch => (patch.0, some((patch.1, patch.2, patch.3))),
    nested => {
      (b, c, d) = take nested.1 else (none, none, none)
      (nested.0, b, c, d)
    },
    pair => record2(
      pair,
      value => {
        (a, b, c, d) = apart(value)
        (a, (b, c, d))
      },
      (a, rest) => rebuild(a, rest.0, rest.1, rest.2),
      name,
      differ,
      "",
      others,
    ),
  )
}

// Diffs a record of five fields, as `record2` does one of two.
pub fn record5<T, A, B, C, D, E, P1, P2, P3, P4, P5>(
  take job: Job<T, Record5<P1, P2, P3, P4, P5>>,
  apart: pure fn(take T) -> (A, B, C, D, E),
  rebuild: pure fn(take A, take B, take C, take D, take E) -> T,
  name1: Str,
  differ1: Differ<A, P1>,
  name2: Str,
  differ2: Differ<B, P2>,
  name3: Str,
  differ3: Differ<C, P3>,
  name4: Str,
  differ4: Differ<D, P4>,
  name5: Str,
  differ5: Differ<E, P5>,
) -> Answer<T, Record5<P1, P2, P3, P4, P5>> {
  first_and_four(
    job,
    apart,
    rebuild,
    name1,
    differ1,
    rest => record4(
      rest,
      all => all,
      (b, c, d, e) => (b, c, d, e),
      name2,
      differ2,
      name3,
      differ3,
      name4,
      differ4,
      name5,
      differ5,
    ),
  )
}

internal fn first_and_four<T, A, B, C, D, E, P1, P2, P3, P4, P5>(
  take job: Job<T, Record5<P1, P2, P3, P4, P5>>,
  apart: pure fn(take T) -> (A, B, C, D, E),
  rebuild: pure fn(take A, take B, take C, take D, take E) -> T,
  name: Str,
  differ: Differ<A, P1>,
  others: Differ<(B, C, D, E), Record4<P2, P3, P4, P5>>,
) -> Answer<T, Record5<P1, P2, P3, P4, P5>> {
  convert_patch(
    job,
    patch => (patch.0, some((patch.1, patch.2, patch.3, patch.4))),
    nested => {
      (b, c, d, e) = take nested.1 else (none, none, none, none)
      (nested.0, b, c, d, e)
    },
    pair => record2(
      pair,
      value => {
        (a, b, c, d, e) = apart(value)
        (a, (b, c, d, e))
      },
      (a, rest) => rebuild(a, rest.0, rest.1, rest.2, rest.3),
      name,
      differ,
      "",
      others,
    ),
  )
}

// Diffs a record of six fields, as `record2` does one of two.
pub fn record6<T, A, B, C, D, E, F, P1, P2, P3, P4, P5, P6>(
  take job: Job<T, Record6<P1, P2, P3, P4, P5, P6>>,
  apart: pure fn(take T) -> (A, B, C, D, E, F),
  rebuild: pure fn(take A, take B, take C, take D, take E, take F) -> T,
  name1: Str,
  differ1: Differ<A, P1>,
  name2: Str,
  differ2: Differ<B, P2>,
  name3: Str,
  differ3: Differ<C, P3>,
  name4: Str,
  differ4: Differ<D, P4>,
  name5: Str,
  differ5: Differ<E, P5>,
  name6: Str,
  differ6: Differ<F, P6>,
) -> Answer<T, Record6<P1, P2, P3, P4, P5, P6>> {
  first_and_five(
    job,
    apart,
    rebuild,
    name1,
    differ1,
    rest => record5(
      rest,
      all => all,
      (b, c, d, e, f) => (b, c, d, e, f),
      name2,
      differ2,
      name3,
      differ3,
      name4,
      differ4,
      name5,
      differ5,
      name6,
      differ6,
    ),
  )
}

internal fn first_and_five<T, A, B, C, D, E, F, P1, P2, P3, P4, P5, P6>(
  take job: Job<T, Record6<P1, P2, P3, P4, P5, P6>>,
  apart: pure fn(take T) -> (A, B, C, D, E, F),
  rebuild: pure fn(take A, take B, take C, take D, take E, take F) -> T,
  name: Str,
  differ: Differ<A, P1>,
  others: Differ<(B, C, D, E, F), Record5<P2, P3, P4, P5, P6>>,
) -> Answer<T, Record6<P1, P2, P3, P4, P5, P6>> {
  convert_patch(
    job,
    patch => (patch.0, some((patch.1, patch.2, patch.3, patch.4, patch.5))),
    nested => {
      (b, c, d, e, f) = take nested.1 else (none, none, none, none, none)
      (nested.0, b, c, d, e, f)
    },
    pair => record2(
      pair,
      value => {
        (a, b, c, d, e, f) = apart(value)
        (a, (b, c, d, e, f))
      },
      (a, rest) => rebuild(a, rest.0, rest.1, rest.2, rest.3, rest.4),
      name,
      differ,
      "",
      others,
    ),
  )
}
