// A patch that expects a whole list says what's really different about the one that it finds.

import delta { Answer, Differ, Entries, Items, ItemsById, Job, Leaf, Optional }
import delta { compose, diff, report }
import ./stocks { refusal }

type Ports = Map<Text, List<Int>>
type PortsPatch = Entries<Text, List<Int>, Items<Int, Leaf<Int>>>

fn ports(take job: Job<Ports, PortsPatch>) -> Answer<Ports, PortsPatch> {
  delta.text_map(job, numbers => delta.list(numbers, delta.plain))
}

fn web(numbers: List<Int>) -> Ports { Map.of_pairs([("web", numbers)]) }

type Names = List<Text>
type NamesPatch = Optional<Names, ItemsById<Text, Text, Leaf<Text>>>

fn names(take job: Job<Names?, NamesPatch>) -> Answer<Names?, NamesPatch> {
  delta.optional(
    job,
    all => delta.list_by_id(all, name => name, (a, b) => a < b, name => name, delta.text),
  )
}

fn letters(word: Str) -> Names? { word.char_list().map(letter => "{letter}") }

fn clash<T, P: Copy>(differ: Differ<T, P>, earlier: P?, later: P?) -> Text {
  _ = compose(differ, earlier, later) catch conflict { return "{conflict}" }
  "composed"
}

test "a whole positional list of another size is refused by the two sizes" {
  removal = diff(ports, web([80, 443, 8080]), Map())
  expect refusal(ports, web([80, 8080]), removal) == `["web"]: expected 3 items, but found 2 items`
  expect refusal(ports, web([22, 80, 443, 8080]), removal)
    == `["web"]: expected 3 items, but found 4 items`
  expect refusal(ports, web([81]), removal) == `["web"]: expected 3 items, but found 1 item`
  expect refusal(ports, web([80, 444, 8080]), removal) == `["web"][1]: expected 443, but found 444`
  expect clash(ports, diff(ports, Map(), web([80, 8080])), removal)
    == `["web"]: expected 3 items, but found 2 items`
}

test "a whole positional list that's replaced is reported by its items" {
  removal = diff(ports, web([80, 443, 8080]), Map())
  expect report(ports, compose(ports, removal, diff(ports, Map(), web([80, 8080]))))
    == `- ["web"][1]: 443`
}

test "a whole list in another order is refused by an item that's out of place" {
  removal = diff(names, letters("abc"), none)
  expect refusal(names, letters("cba"), removal) == "[c]: expected c at 2, but found c at 0"
  expect refusal(names, letters("ac"), removal) == `[b]: expected "b", but found nothing`
}

test "so is one that an earlier patch has added, or has reordered" {
  earlier = diff(names, each(none, letters("abc")), letters("cba"))
  expect clash(names, earlier, diff(names, letters("abc"), none))
    == "[c]: expected c at 2, but found c at 0"
}

test "a whole list that's put back in another order moves the same item as its undoing" {
  both = compose(names, diff(names, letters("abc"), none), diff(names, none, letters("bac")))
  expect report(names, both) == "> [b]: moved from 1 to 0"
  expect report(names, delta.invert(names, both)) == "> [b]: moved from 0 to 1"
}
