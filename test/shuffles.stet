// Runs every operation of `list_by_id` on 100,000 items, shuffled in several ways. A script isn't
// optimized, and the limit on each way is still far less than if it took the square of their
// number.

import delta { Answer, ItemsById, Job, Leaf, Record2, apply, compose, diff, invert, report_lines }
import random
import tasks

const size = 100_000

data Rule { id: Int, port: Int }
type RulesPatch = ItemsById<Int, Rule, Record2<Leaf<Int>, Leaf<Int>>>

fn rules(take job: Job<List<Rule>, RulesPatch>) -> Answer<List<Rule>, RulesPatch> {
  delta.list_by_id(
    job,
    rule => rule.id,
    (a, b) => a < b,
    id => "#{id}",
    rule => delta.record2(
      rule,
      value => (value.id, value.port),
      (id, port) => Rule { id, port },
      "id",
      delta.plain,
      "port",
      delta.plain,
    ),
  )
}

type Shuffle = at_random | reversed | rotated | scattered_swaps | all_new | all_one_id

fn shuffled(before: List<Rule>, shuffle: Shuffle) -> List<Rule> {
  var after = before.map(rule => Rule { ..rule, port: rule.port + 1 })
  var rng = random.new(1)
  match shuffle {
    :at_random => rng.shuffle(edit after)
    :reversed => after.reverse()
    :rotated => after = after[size / 2..] + after[..size / 2]
    :scattered_swaps => for at in 0..size by 5 { after.swap(at, at + 1) }
    :all_new => for edit rule in after { rule.id += size }
    :all_one_id => for edit rule in after { rule.id = 0 }
  }

  after
}

fn is_done_right(shuffle: Shuffle) -> Bool {
  a = List.filled_by(size, id => Rule { id, port: 0 })
  b = shuffled(a, shuffle)
  c = shuffled(b, :at_random)
  first = diff(rules, a, b)
  both = compose(rules, first, diff(rules, b, c))
  undo = invert(rules, both)
  _ = apply(rules, b, first) catch _ {
    return apply(rules, a, both) == c
      and apply(rules, c, undo) == a
      and not delta.report(rules, first).is_empty()
      and not delta.changes(rules, both).is_empty()
      and report_lines(rules, compose(rules, both, undo)).is_empty()
      and not delta.show(rules, c).is_empty()
  }

  false
}

data Wrong { shuffle: Shuffle }

fn main() {
  for shuffle in Shuffle.all {
    started = Clock.monotonic()
    limits = tasks.Limits { cpu: :total(30s), memory: 1 << 30 }
    if not tasks.isolated(limits: limits, () => is_done_right(shuffle)) { fail Wrong { shuffle } }
    Console.print("{shuffle}: {Clock.monotonic() - started}")
  }
}
