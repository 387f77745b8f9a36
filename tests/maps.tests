import delta { Answer, Conflict, Entries, Job, Leaf, Optional }
import delta { apply, compose, diff, optional, plain, report, show, text_map }
import ./helpers { refusal }
import ./laws { check_laws }

type Stock = Map<Text, Int>
type StockPatch = Entries<Text, Int, Leaf<Int>>

fn stock(take job: Job<Stock, StockPatch>) -> Answer<Stock, StockPatch> { text_map(job, plain) }

fn of(take pairs: List<(Text, Int)>) -> Stock { Map.of_pairs(pairs) }

test "a report has additions, removals and changes, in key order" {
  patch = diff(stock, of([("d", 4), ("c", 3), ("a", 1)]), of([("d", 5), ("b", 2), ("a", 1)]))
  expect patch?.size == 3
  expect report(stock, patch) == """
    + ["b"]: 2
    - ["c"]: 3
    ~ ["d"]: 4 -> 5
    """

  expect show(stock, of([("b", 2), ("a", 1)])) == `{"a": 1, "b": 2}`
}

test "the order of entries isn't a difference" {
  expect diff(stock, of([("a", 1), ("b", 2)]), of([("b", 2), ("a", 1)])) is none
}

test "a patch leaves other keys alone, keeps their order, and adds new ones last" {
  patch = diff(stock, of([("y", 1), ("x", 1)]), of([("x", 2), ("b", 0), ("a", 0)]))
  patched = apply(stock, of([("z", 9), ("y", 1), ("x", 1), ("w", 9)]), patch)
  expect patched.into_list() == [("z", 9), ("x", 2), ("w", 9), ("a", 0), ("b", 0)]
}

test "a key that's taken, missing or different is a conflict" {
  one = of([("a", 1)])
  two = of([("a", 2)])
  expect refusal(stock, one, diff(stock, of([]), one)) == `["a"]: expected nothing, but found 1`
  expect refusal(stock, of([]), diff(stock, one, of([]))) == `["a"]: expected 1, but found nothing`
  expect refusal(stock, of([]), diff(stock, one, two))
    == `["a"]: expected a value, but found nothing`
  expect refusal(stock, two, diff(stock, one, of([]))) == `["a"]: expected 1, but found 2`

  adding = diff(stock, of([]), one)
  expect compose(stock, adding, adding) fails conflict and conflict.path == [:key(`"a"`)]
}

test "a conflict at the last key leaves the earlier ones unpatched" {
  patch = diff(stock, of([("a", 1), ("b", 1), ("c", 1)]), of([("b", 2), ("c", 2)]))
  var current = of([("a", 1), ("b", 1), ("c", 7)])
  { current = apply(stock, current, patch) } catch Conflict {}
  expect current == of([("a", 1), ("b", 1), ("c", 7)])
}

type Seats = Map<Int, Bool?>
type SeatsPatch = Entries<Int, Bool?, Optional<Bool, Leaf<Bool>>>

// Higher rows come first, and the seats in a row tie.
fn seats(take job: Job<Seats, SeatsPatch>) -> Answer<Seats, SeatsPatch> {
  delta.map(job, (a, b) => a / 10 > b / 10, seat => "seat {seat}", held => optional(held, plain))
}

test "the user orders and formats the keys, and keys that tie stay apart" {
  after: Seats = Map.of_pairs([(11, some(true)), (12, none), (21, some(false))])
  patch = diff(seats, Map(), after)
  expect report(seats, patch) == "+ [seat 21]: false\n+ [seat 11]: true\n+ [seat 12]: none"
  expect apply(seats, Map(), patch) == after
}

test "maps keep the laws" {
  var stocks = List<Stock>()
  for a in 0..3 {
    for b in 0..3 {
      stocks.push(of([("b", b), ("a", a)]).filter((_, level) => level > 0))
    }
  }

  check_laws(stock, stocks)
  check_laws(
    seats,
    [none, some(true), some(false)].map(held => Map.of_pairs([(1, held)])) + [Seats()],
  )
}

type Notes = Map<Text, Text>
type NotesPatch = Entries<Text, Text, Leaf<Text>>

fn notes(take job: Job<Notes, NotesPatch>) -> Answer<Notes, NotesPatch> { text_map(job, plain) }

test "a line break in a value can't add a line to the report" {
  patch = diff(notes, Map(), Map.of_pairs([("motd", "hi\n- [\"admin\"]: bo")]))
  expect report(notes, patch) == `+ ["motd"]: hi\n- ["admin"]: bo`
}
