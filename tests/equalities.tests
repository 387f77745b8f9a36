// Only the user's equality decides what's the same, however values are shown. So each combinator is
// tried on words that differ but are shown alike, and on words that are the same but aren't.

import delta { Answer, Conflict, Differ, Entries, Items, Job, Leaf, OneOf3, Optional, Record3 }
import delta { Variant3, apply, compose, diff, list, optional, record3, report }
import delta { text_map, variant3 }
import ./laws { check_laws }
import ./samples { host_name, password }

type Word = Leaf<Text>

type Kind = hidden | without_case

fn word(take job: Job<Text, Word>, kind: Kind) -> Answer<Text, Word> {
  match kind {
    :hidden => password(job)
    :without_case => host_name(job)
  }
}

fn Kind.normalize(self, written: Text) -> Text {
  if self is :without_case { written.lower_ascii() } else { written }
}

const words: List<Text> = ["a", "A", "b"]

test "leaves keep the laws with a hidden format or a loose equality" {
  kind = each(Kind.all)
  check_laws<Text, Word>(job => word(job, kind), words, normalize: value => kind.normalize(value))
}

test "optionals keep the laws with a hidden format or a loose equality" {
  kind = each(Kind.all)
  check_laws<Text?, Optional<Text, Word>>(
    job => optional(job, part => word(part, kind)),
    words.map(value => some(value)) + [none],
    normalize: value => value.map(held => kind.normalize(held)),
  )
}

type Three = (Text, Text, Text)

test "records keep the laws with a hidden format or a loose equality" {
  kind = each(Kind.all)
  check_laws<Three, Record3<Word, Word, Word>>(
    job => record3(
      job,
      all => all,
      (a, b, c) => (a, b, c),
      "a",
      part => word(part, kind),
      "b",
      part => word(part, kind),
      "c",
      part => word(part, kind),
    ),
    words.flat_map(
      value => List<Three>() + [(value, "a", "a"), ("a", value, "A"), ("b", "a", value)]
    ),
    normalize: ((a, b, c)) => (kind.normalize(a), kind.normalize(b), kind.normalize(c)),
  )
}

type Any = OneOf3<Text, Text, Text>

test "variants keep the laws with a hidden format or a loose equality" {
  kind = each(Kind.all)
  check_laws<Any, Variant3<Any, Word, Word, Word>>(
    job => variant3(
      job,
      all => all,
      all => all,
      "a",
      part => word(part, kind),
      "b",
      part => word(part, kind),
      "c",
      part => word(part, kind),
    ),
    words.flat_map(value => [Any.first(value), :second(value), :third(value)]),
    normalize: value => match value {
      :first(held) => :first(kind.normalize(held))
      :second(held) => :second(kind.normalize(held))
      :third(held) => :third(kind.normalize(held))
    },
  )
}

type Table = Map<Text, Text>

test "maps keep the laws, even if their keys are shown alike and tie" {
  kind = each(Kind.all)
  var tables: List<Table> = [Map()]
  for value in words {
    tables.push(Map.of_pairs([("x", value)]))
    tables.push(Map.of_pairs([("y", value), ("x", "a")]))
  }

  check_laws<Table, Entries<Text, Text, Word>>(
    job => delta.map(job, (_, _) => false, _ => "***", part => word(part, kind)),
    tables,
    normalize: entries => Map.of_pairs(entries.map((key, value) => (key, kind.normalize(value)))),
  )
}

test "lists keep the laws with a hidden format or a loose equality" {
  kind = each(Kind.all)
  var lists: List<List<Text>> = [[]]
  for first in words {
    lists.push([first])
    for second in words { lists.push([first, second]) }
  }

  check_laws<List<Text>, Items<Text, Word>>(
    job => list(job, part => word(part, kind)),
    lists,
    has_positional_lists: true,
    normalize: items => items.map(item => kind.normalize(item)),
  )
}

type WordsPatch = Items<Text, Word>

fn passwords(take job: Job<List<Text>, WordsPatch>) -> Answer<List<Text>, WordsPatch> {
  list(job, password)
}

test "a password that's shown like the expected one isn't removed, or given away" {
  removal = diff(passwords, ["old"], [])
  conflict = Conflict { path: [:index(0)], expected: "***", found: "***" }
  expect apply(passwords, ["other"], removal) fails refusal and refusal == conflict
  expect compose(passwords, diff(passwords, [], ["other"]), removal) fails refusal
    and refusal == conflict

  expect report(passwords, compose(passwords, removal, diff(passwords, [], ["new"])))
    == "~ [0]: *** -> ***"
}

fn hosts(take job: Job<List<Text>, WordsPatch>) -> Answer<List<Text>, WordsPatch> {
  list(job, host_name)
}

test "an item that's the same as the expected one is removed, and kept ones keep their spelling" {
  expect apply(hosts, ["WEB", "DB"], diff(hosts, ["web", "db"], ["web"])) == ["WEB"]
}
