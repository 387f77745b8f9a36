// How one function does every operation: a differ is handed a job, and returns its answer.
//
// A job owns its values, so taking them apart and rebuilding them moves their parts and copies
// nothing, however deep they are.

part of delta

// What a differ is asked to do. All that a differ can do with one is pass it to a combinator.
pub type Job<T, P> { request: Request<T, P> }

// What a combinator returns, for the differ to return in turn.
pub type Answer<T, P> { reply: Reply<T, P> }

type Request<T, P> = diff(before: T, after: T) | apply(T, P) | report(P)

type Reply<T, P> = patch(P?) | value(T) | differences(List<Difference>) | refused(Difference)

// Answers a job with whichever function it calls for. Every combinator ends up here, so every
// request gets the kind of reply that goes with it.
fn answer<T, P>(
  take job: Job<T, P>,
  on_diff: pure fn(take T, take T) -> P?,
  on_apply: pure fn(take T, take P) -> T fails Difference,
  on_report: pure fn(take P) -> List<Difference>,
) -> Answer<T, P> {
  reply: Reply<T, P> = match take job.request {
    :diff(before, after) => :patch(on_diff(before, after))
    :apply(value, patch) => :value(on_apply(value, patch))
    :report(patch) => :differences(on_report(patch))
  } catch difference {
    :refused(difference)
  }

  Answer { reply }
}

fn ask<T, P>(differ: Differ<T, P>, take request: Request<T, P>) -> Reply<T, P> {
  differ(Job { request }).reply
}

fn wrong_answer() -> never {
  panic("a differ has to return the answer to the job that it was given")
}

fn apply_part<T, P>(differ: Differ<T, P>, take value: T, take patch: P?) -> T fails Difference {
  change = take patch else return value
  match take ask(differ, :apply(value, change)) {
    :value(patched) => patched
    :refused(difference) => fail difference
    else => wrong_answer()
  }
}

fn differences_in<T, P>(differ: Differ<T, P>, take patch: P?) -> List<Difference> {
  change = take patch else return []
  :differences(differences) = take ask(differ, :report(change)) else wrong_answer()
  differences
}
