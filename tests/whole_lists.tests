// A patch that expects a whole list says what's really different about the one that it finds.

import delta { Answer, Entries, Items, ItemsById, Job, Leaf, Optional }
import delta { compose, diff, report }
import ./helpers { refusal, refusal_to_compose }

type Ports = Map<Text, List<Int>>
type PortsPatch = Entries<Text, List<Int>, Items<Int, Leaf<Int>>>

fn ports(take job: Job<Ports, PortsPatch>) -> Answer<Ports, PortsPatch> {
  delta.text_map(job, numbers => delta.list(numbers, delta.plain))
}

fn web(numbers: List<Int>) -> Ports { Map.of_pairs([("web", numbers)]) }

type Names = List<Text>
type NamesPatch = Optional<Names, ItemsById<Text, Text, Leaf<Text>>>

fn names(take job: Job<Names?, NamesPatch>) -> Answer<Names?, NamesPatch> {
  delta.optional(
    job,
    all => delta.list_by_id(all, name => name, (a, b) => a < b, name => name, delta.text),
  )
}

fn letters(word: Str) -> Names? { word.char_list().map(letter => "{letter}") }

test "a whole positional list of another size is refused by the two sizes" {
  removal = diff(ports, web([80, 443, 8080]), Map())
  expect refusal(ports, web([80, 8080]), removal) == `["web"]: expected 3 items, but found 2 items`
  expect refusal(ports, web([22, 80, 443, 8080]), removal)
    == `["web"]: expected 3 items, but found 4 items`
  expect refusal(ports, web([81]), removal) == `["web"]: expected 3 items, but found 1 item`
  expect refusal(ports, web([80, 444, 8080]), removal) == `["web"][1]: expected 443, but found 444`
  expect refusal_to_compose(ports, diff(ports, Map(), web([80, 8080])), removal)
    == `["web"]: expected 3 items, but found 2 items`
}

test "a whole positional list that's replaced is reported by its items" {
  removal = diff(ports, web([80, 443, 8080]), Map())
  expect report(ports, compose(ports, removal, diff(ports, Map(), web([80, 8080]))))
    == `- ["web"][1]: 443`
}

test "a whole list in another order is refused by an item that's out of place" {
  removal = diff(names, letters("abc"), none)
  expect refusal(names, letters("cba"), removal) == "[c]: expected c at 2, but found c at 0"
  expect refusal(names, letters("ac"), removal) == `[b]: expected "b", but found nothing`
}

test "a whole list by id is refused by an extra item, or by both lists if an id is repeated" {
  removal = diff(names, letters("abc"), none)
  expect refusal(names, letters("dabc"), removal) == `[d]: expected nothing, but found "d"`
  expect refusal(names, letters("aabc"), removal)
    == `expected ["a", "b", "c"], but found ["a", "a", "b", "c"]`
}

test "so is one that an earlier patch has added, or has reordered" {
  earlier = diff(names, each(none, letters("abc")), letters("cba"))
  expect refusal_to_compose(names, earlier, diff(names, letters("abc"), none))
    == "[c]: expected c at 2, but found c at 0"
}

test "a whole list that's put back in another order moves the same item as its undoing" {
  both = compose(names, diff(names, letters("abc"), none), diff(names, none, letters("bac")))
  expect report(names, both) == "> [b]: moved from 1 to 0"
  expect report(names, delta.invert(names, both)) == "> [b]: moved from 0 to 1"
}

test "a whole replacement may break a tie between moves otherwise than a diff does" {
  both = compose(names, diff(names, letters("ba"), none), diff(names, none, letters("ab")))
  expect report(names, both) == "> [b]: moved from 0 to 1"
  expect report(names, diff(names, letters("ba"), letters("ab"))) == "> [a]: moved from 1 to 0"
}

fn hidden_names(take job: Job<Names?, NamesPatch>) -> Answer<Names?, NamesPatch> {
  delta.optional(
    job,
    all => delta.list_by_id(all, name => name, (_, _) => false, _ => "***", delta.text),
  )
}

test "if nothing tells ids apart, a whole replacement and its inverse give the same positions" {
  removal = diff(hidden_names, letters("ba"), none)
  both = compose(hidden_names, removal, diff(hidden_names, none, letters("ab")))
  expect report(hidden_names, both) == "> [***]: moved from 1 to 0"
  expect report(hidden_names, delta.invert(hidden_names, both)) == "> [***]: moved from 1 to 0"
}

test "a composed patch may report more moves than the diff of its two ends" {
  rota = ["abcdefg", "bcdefga", "cdefgab", "defgabc", "efgabcd"].map(word => letters(word))
  var all: NamesPatch? = none
  for at in 1..rota.size {
    all = compose(names, all, diff(names, rota[at - 1], rota[at]))
  }

  expect report(names, all).lines() == [
    "> [a]: moved from 0 to 3",
    "> [b]: moved from 1 to 4",
    "> [c]: moved from 2 to 5",
    "> [d]: moved from 3 to 6",
  ]
  expect report(names, diff(names, rota[0], rota[4])).lines()
    == ["> [e]: moved from 4 to 0", "> [f]: moved from 5 to 1", "> [g]: moved from 6 to 2"]
}
