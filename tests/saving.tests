// Patches that are saved as JSON read back as they were.

import delta { Answer, Differ, Empty, Entries, Items, Job, Leaf, Optional, Record3 }
import delta { apply, diff, empty, float, list, optional, plain, record1, record3, text, text_map }
import json { Json }
import ./agendas { Task, Tasks, agenda, listed }
import ./helpers { refusal }
import ./samples { slots }
import ./stocks { Part, ShelfPatch, bolts, parts_named, restock, shelf, stocked }

data Saved<P: Json> is Json { patch: P? }

fn reloaded<P: Json + Copy + Owned>(patch: P?) -> P? {
  json.decode<Saved<P>>(json.encode(Saved { patch })).patch
}

fn check_saved<T: Copy + Equal, P: Json + Copy + Equal + Owned>(differ: Differ<T, P>, a: T, b: T) {
  patch = diff(differ, a, b)
  expect reloaded(patch) == patch
  expect apply(differ, a, reloaded(patch)) == b
}

type MaybePatch = Optional<Int, Leaf<Int>>

fn maybe(take job: Job<Int?, MaybePatch>) -> Answer<Int?, MaybePatch> { optional(job, plain) }

type Form = (Int?, List<Int?>, Map<Int, Text>)
type FormPatch = Record3<MaybePatch, Items<Int?, MaybePatch>, Entries<Int, Text, Leaf<Text>>>

fn form(take job: Job<Form, FormPatch>) -> Answer<Form, FormPatch> {
  record3(
    job,
    all => all,
    (total, entries, notes) => (total, entries, notes),
    "total",
    maybe,
    "entries",
    entries => list(entries, maybe),
    "notes",
    notes => delta.map(notes, (a, b) => a < b, key => "{key}", text),
  )
}

test "patches of records, optionals, lists and maps read back" (a: Form, b: Form) {
  check_saved(form, a, b)
}

test "a patch that was saved earlier still means the same" {
  saved = `{"patch":[{"replaced":[null,1]},[{"keep":1},{"remove":null}],[[7,{"changed":{"before":"a","after":"b"}}]]]}`
  before: Form = (none, [some(5), none], Map.of_pairs([(7, "a")]))
  after: Form = (1, [some(5)], Map.of_pairs([(7, "b")]))
  expect apply(form, before, json.decode<Saved<FormPatch>>(saved).patch) == after
}

test "a leaf tells one none from another" (a: Int??, b: Int??) {
  check_saved<Int??, Leaf<Int??>>(job => delta.leaf(job, (x, y) => x == y, _ => ""), a, b)
}

test "a saved NaN, infinity or -0 is still the content that's expected" {
  odd = each(0.0 / 0.0, F64.infinity(), -0.0, 0.1)
  expect apply(float, odd, reloaded(diff(float, odd, 1.0))) == 1.0
}

// JSON has one null, so it can't save the patch of a `Map<Text, Int?>`, which has to tell a missing
// key from a none. This is README.md's way round that.
data Limit { most: Int? }

fn limit(take job: Job<Limit, MaybePatch>) -> Answer<Limit, MaybePatch> {
  record1(job, value => value.most, most => Limit { most }, "", maybe)
}

type Limits = Map<Text, Limit>

test "a map's optional values can be saved if each is in a record" (a: Limits, b: Limits) {
  check_saved<Limits, Entries<Text, Limit, MaybePatch>>(job => text_map(job, limit), a, b)
}

type Tags = Map<Text, ()>

test "a key that holds nothing isn't taken for a missing one" (a: Tags, b: Tags) {
  check_saved<Tags, Entries<Text, (), Empty>>(job => text_map(job, empty), a, b)
}

test "the patch of a list by id reads back" (a: Tasks, b: Tasks) {
  check_saved(agenda, a, b)
  check_saved(agenda, listed([1, 2, 3, 4]), listed([4, 1, 5, 3], done: [4]))
}

test "the patch of a list by id reads back even if its items and ids are optional" (
  a: List<Int?>,
  b: List<Int?>,
) {
  check_saved(slots, a, b)
}

test "the patch of a list by id is saved as it always was, and still means the same" {
  saved = `{"patch":{"changed":{"order":[{"insert":"c"},{"change":{"before":"a","after":"a"}},{"remove":"b"},{"remove":"c"},{"insert":"d"}],"items":{"b":{"removed":{"name":"b","stock":2}},"c":{"changed":[null,{"changed":{"before":3,"after":2,"lowest":2,"highest":3}}]},"d":{"added":{"name":"d","stock":4}}}}}}`
  patch = diff(shelf, parts_named("abc", [1, 2, 3]), parts_named("cad", [2, 1, 4]))
  expect json.encode(Saved { patch }) == saved

  loaded = json.decode<Saved<ShelfPatch>>(saved).patch
  expect apply(shelf, parts_named("abc", [9, 2, 7]), loaded) == parts_named("cad", [6, 9, 4])
}

test "one move among 100,000 items is one line, and a small patch" {
  var before = List.filled_by(100_000, id => Task { id, title: "a" })
  before[0].title = "a".repeat(10_000)
  after = before[1..] + before[..1]
  patch = diff(agenda, before, after)
  expect delta.report(agenda, patch) == "> [#0]: moved from 0 to 99999"
  expect json.encode(Saved { patch }).size < 2_000
  expect apply(agenda, before, reloaded(patch)) == after
}

test "two sales that are composed do the same once they're read back" {
  both = reloaded(delta.compose(stocked, restock(10, 7), restock(10, 8)))
  expect delta.report(stocked, both) == "~ stock: n -> n - 5"
  expect apply(stocked, bolts(10), both) == bolts(5)
  expect refusal(stocked, bolts(4), both) == "stock: expected at least 5, but found 4"
}

test "the patches of counts read back, to the last digit" (a: List<Part>, b: List<Part>) {
  check_saved(shelf, a, b)
  check_saved(delta.count, Int.max_value(), 1)
  check_saved(delta.count, Int.min_value(), Int.max_value())
}

test "a saved amount keeps what it needs between its steps" {
  saved = `{"patch":{"changed":{"before":3,"after":5,"lowest":0,"highest":5}}}`
  patch = json.decode<Saved<delta.Count>>(saved).patch
  expect apply(delta.count, 20, patch) == 22
  expect refusal(delta.count, 2, patch) == "expected at least 3, but found 2"
}

test "a saved amount whose limits would let a count out of range doesn't load" {
  amount = each(
    `{"before":10,"after":7,"lowest":10,"highest":10}`,
    `{"before":7,"after":10,"lowest":7,"highest":7}`,
    `{"before":0,"after":-3,"lowest":-3,"highest":0}`,
  )
  expect json.decode<Saved<delta.Count>>(`{"patch":{"changed":` + amount + "}}") fails _
}
