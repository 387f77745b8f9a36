// Records of three to six fields keep the laws if their fields' differs do.
//
// `record3` is proved whole. A wider one is too large for the prover, so it's proved a field at a
// time: if the record of the other fields keeps the laws, so does the one with a field before them.

part of proved

import ../delta { Differ, Record3, Record4, Record5, Record6 }

type Three = (Value, Value, Value)
type Four = (Value, Value, Value, Value)
type Five = (Value, Value, Value, Value, Value)
type Six = (Value, Value, Value, Value, Value, Value)

type ThreePatches = Record3<Patch, Patch, Patch>
type FourPatches = Record4<Patch, Patch, Patch, Patch>
type FivePatches = Record5<Patch, Patch, Patch, Patch, Patch>
type SixPatches = Record6<Patch, Patch, Patch, Patch, Patch, Patch>

// A wider record hands the other fields a patch even if it leaves them all alone. So each step
// assumes, and proves for the next, that such a blank patch changes nothing.
spec fn ignores<T: Copy + Owned, P: Copy + Owned>(
  differ: Differ<T, P>,
  same: laws.Same<T>,
  blank: P,
  value: T,
) -> Bool {
  if applied(differ, value, some(blank)) returns end { laws.end_alike(same, end, some(value)) }
}

spec fn same_fields(kind1: Kind, kind2: Kind, kind3: Kind, a: Three, b: Three) -> Bool {
  kind1(a.0) == kind1(b.0) and kind2(a.1) == kind2(b.1) and kind3(a.2) == kind3(b.2)
}

pub proof fn record3_is_lawful(
  apart: pure fn(take Three) -> Three,
  rebuild: pure fn(take Value, take Value, take Value) -> Three,
  names: [Str; 3],
  part1: Part,
  kind1: Kind,
  part2: Part,
  kind2: Kind,
  part3: Part,
  kind3: Kind,
  trial: Trial<Three, ThreePatches>,
) {
  require is_lawful(part1, kind1), is_lawful(part2, kind2), is_lawful(part3, kind3)
  require every all: Three { apart(rebuild(all.0, all.1, all.2)) == all }
  claim passes(
    job => delta.record3(job, apart, rebuild, names[0], part1, names[1], part2, names[2], part3),
    (a, b) => same_fields(kind1, kind2, kind3, apart(a), apart(b)),
    trial,
  )
  claim ignores<Three, ThreePatches>(
    job => delta.record3(job, apart, rebuild, names[0], part1, names[1], part2, names[2], part3),
    (a, b) => same_fields(kind1, kind2, kind3, apart(a), apart(b)),
    (none, none, none),
    trial.a,
  )

  use_laws(part1, kind1, trial.earlier?.0, trial.later?.0, apart(trial.a).0, apart(trial.b).0)
  use_laws(part2, kind2, trial.earlier?.1, trial.later?.1, apart(trial.a).1, apart(trial.b).1)
  use_laws(part3, kind3, trial.earlier?.2, trial.later?.2, apart(trial.a).2, apart(trial.b).2)
}

spec fn last_three<T: Copy + Owned>(all: (T, T, T, T)) -> (T, T, T) { (all.1, all.2, all.3) }

pub proof fn record4_is_lawful(
  apart: pure fn(take Four) -> Four,
  rebuild: pure fn(take Value, take Value, take Value, take Value) -> Four,
  name: Str,
  part: Part,
  kind: Kind,
  others: Differ<Three, ThreePatches>,
  kinds: pure fn(Three) -> Three,
  trial: Trial<Four, FourPatches>,
) {
  require is_lawful(part, kind), is_lawful(others, kinds)
  require every rest: Three {
    ignores<Three, ThreePatches>(others, (a, b) => kinds(a) == kinds(b), (none, none, none), rest)
  }

  require every all: Four { apart(rebuild(all.0, all.1, all.2, all.3)) == all }
  claim passes(
    job => delta.first_and_three(job, apart, rebuild, name, part, others),
    (a, b) => kind(apart(a).0) == kind(apart(b).0)
      and kinds(last_three(apart(a))) == kinds(last_three(apart(b))),
    trial,
  )
  claim ignores<Four, FourPatches>(
    job => delta.first_and_three(job, apart, rebuild, name, part, others),
    (a, b) => kind(apart(a).0) == kind(apart(b).0)
      and kinds(last_three(apart(a))) == kinds(last_three(apart(b))),
    (none, none, none, none),
    trial.a,
  )

  use_laws(part, kind, trial.earlier?.0, trial.later?.0, apart(trial.a).0, apart(trial.b).0)
  use_laws(
    others,
    kinds,
    trial.earlier.map(all => last_three(all)),
    trial.later.map(all => last_three(all)),
    last_three(apart(trial.a)),
    last_three(apart(trial.b)),
  )
}

spec fn last_four<T: Copy + Owned>(all: (T, T, T, T, T)) -> (T, T, T, T) {
  (all.1, all.2, all.3, all.4)
}

pub proof fn record5_is_lawful(
  apart: pure fn(take Five) -> Five,
  rebuild: pure fn(take Value, take Value, take Value, take Value, take Value) -> Five,
  name: Str,
  part: Part,
  kind: Kind,
  others: Differ<Four, FourPatches>,
  kinds: pure fn(Four) -> Four,
  trial: Trial<Five, FivePatches>,
) {
  require is_lawful(part, kind), is_lawful(others, kinds)
  require every rest: Four {
    ignores<Four, FourPatches>(
      others,
      (a, b) => kinds(a) == kinds(b),
      (none, none, none, none),
      rest,
    )
  }

  require every all: Five { apart(rebuild(all.0, all.1, all.2, all.3, all.4)) == all }
  claim passes(
    job => delta.first_and_four(job, apart, rebuild, name, part, others),
    (a, b) => kind(apart(a).0) == kind(apart(b).0)
      and kinds(last_four(apart(a))) == kinds(last_four(apart(b))),
    trial,
  )
  claim ignores<Five, FivePatches>(
    job => delta.first_and_four(job, apart, rebuild, name, part, others),
    (a, b) => kind(apart(a).0) == kind(apart(b).0)
      and kinds(last_four(apart(a))) == kinds(last_four(apart(b))),
    (none, none, none, none, none),
    trial.a,
  )

  use_laws(part, kind, trial.earlier?.0, trial.later?.0, apart(trial.a).0, apart(trial.b).0)
  use_laws(
    others,
    kinds,
    trial.earlier.map(all => last_four(all)),
    trial.later.map(all => last_four(all)),
    last_four(apart(trial.a)),
    last_four(apart(trial.b)),
  )
}

spec fn last_five<T: Copy + Owned>(all: (T, T, T, T, T, T)) -> (T, T, T, T, T) {
  (all.1, all.2, all.3, all.4, all.5)
}

pub proof fn record6_is_lawful(
  apart: pure fn(take Six) -> Six,
  rebuild: pure fn(take Value, take Value, take Value, take Value, take Value, take Value) -> Six,
  name: Str,
  part: Part,
  kind: Kind,
  others: Differ<Five, FivePatches>,
  kinds: pure fn(Five) -> Five,
  trial: Trial<Six, SixPatches>,
) {
  require is_lawful(part, kind), is_lawful(others, kinds)
  require every rest: Five {
    ignores<Five, FivePatches>(
      others,
      (a, b) => kinds(a) == kinds(b),
      (none, none, none, none, none),
      rest,
    )
  }

  require every all: Six {
    apart(rebuild(all.0, all.1, all.2, all.3, all.4, all.5)) == all
  }

  claim passes(
    job => delta.first_and_five(job, apart, rebuild, name, part, others),
    (a, b) => kind(apart(a).0) == kind(apart(b).0)
      and kinds(last_five(apart(a))) == kinds(last_five(apart(b))),
    trial,
  )

  use_laws(part, kind, trial.earlier?.0, trial.later?.0, apart(trial.a).0, apart(trial.b).0)
  use_laws(
    others,
    kinds,
    trial.earlier.map(all => last_five(all)),
    trial.later.map(all => last_five(all)),
    last_five(apart(trial.a)),
    last_five(apart(trial.b)),
  )
}
