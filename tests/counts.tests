import delta { Answer, Change, Count, Items, Job, Record2 }
import delta { apply, changes, compose, count, diff, invert, report, show }
import ./helpers { refusal }
import ./stocks { Part, PartPatch, ShelfPatch, bolts, restock, shelf, stocked }

const largest = Int.max_value()

test "a count's patch takes its amount from whatever count it finds" {
  sale = restock(10, 7)
  expect report(stocked, sale) == "~ stock: n -> n - 3"
  expect apply(stocked, bolts(10), sale) == bolts(7)
  expect apply(stocked, bolts(50), sale) == bolts(47)
  expect apply(stocked, bolts(3), sale) == bolts(0)
  expect apply(stocked, apply(stocked, bolts(10), sale), sale) == bolts(4)
  expect refusal(stocked, bolts(2), sale) == "stock: expected at least 3, but found 2"
  expect refusal(stocked, bolts(-1), sale) == "stock: expected at least 3, but found -1"
  expect restock(10, 10) is none
}

test "a sale's inverse adds the same amount, but not to a negative count or past the largest" {
  refund = invert(stocked, restock(10, 7))
  expect report(stocked, refund) == "~ stock: n -> n + 3"
  expect apply(stocked, bolts(7), refund) == bolts(10)
  expect apply(stocked, bolts(0), refund) == bolts(3)
  expect apply(stocked, bolts(largest - 3), refund) == bolts(largest)
  expect refusal(stocked, bolts(-1), refund) == "stock: expected at least 0, but found -1"
  expect refusal(stocked, bolts(9223372036854775805), refund)
    == "stock: expected at most 9223372036854775804, but found 9223372036854775805"
}

test "two sales from the same count both apply, in either order or composed" {
  (first, second) = each((restock(10, 7), restock(10, 8)), (restock(10, 8), restock(10, 7)))
  expect apply(stocked, apply(stocked, bolts(10), first), second) == bolts(5)

  both = compose(stocked, first, second)
  expect report(stocked, both) == "~ stock: n -> n - 5"
  expect apply(stocked, bolts(10), both) == bolts(5)
  expect refusal(stocked, bolts(4), both) == "stock: expected at least 5, but found 4"
}

test "a composed patch reports its net amount, and nothing if that's zero" {
  sale = restock(10, 7)
  both = compose(stocked, sale, restock(7, 12))
  expect report(stocked, both) == "~ stock: n -> n + 2"
  expect apply(stocked, bolts(20), both) == bolts(22)

  undone = compose(stocked, sale, invert(stocked, sale))
  expect report(stocked, undone) == ""
  expect apply(stocked, bolts(10), undone) == bolts(10)
  expect apply(stocked, bolts(50), undone) == bolts(50)
}

test "a composed patch refuses a count that would be out of range between its steps" {
  dip = compose(stocked, restock(10, 7), restock(7, 12))
  expect refusal(stocked, bolts(2), dip) == "stock: expected at least 3, but found 2"

  peak = compose(stocked, restock(7, 12), restock(10, 7))
  expect refusal(stocked, bolts(largest - 4), peak)
    == "stock: expected at most {largest - 5}, but found {largest - 4}"
}

test "amounts that no count could take in turn don't compose" {
  expect compose(stocked, restock(0, largest), restock(0, 1)) fails conflict
    and "{conflict}" == "stock: expected at most {largest - 1}, but found at least {largest}"
  expect compose(stocked, restock(largest, 0), restock(1, 0)) fails conflict
    and "{conflict}" == "stock: expected at least 1, but found at most 0"
}

test "a patch with a count and another field is refused whole" {
  patch = diff(stocked, bolts(10), Part { name: "screw", stock: 7 })
  expect apply(stocked, bolts(50), patch) == Part { name: "screw", stock: 47 }

  few = bolts(2)
  expect refusal(stocked, few, patch) == "stock: expected at least 3, but found 2"
  expect few == Part { name: "bolt", stock: 2 }
  expect refusal(stocked, Part { name: "nut", stock: 50 }, patch)
    == `name: expected "bolt", but found "nut"`
}

test "a change to or from a negative number is an ordinary replacement" {
  patch = restock(2, -1)
  expect report(stocked, patch) == "~ stock: 2 -> -1"
  expect apply(stocked, bolts(2), patch) == bolts(-1)
  expect apply(stocked, bolts(-1), invert(stocked, patch)) == bolts(2)
  expect refusal(stocked, bolts(5), patch) == "stock: expected 2, but found 5"
  expect report(count, diff(count, Int.min_value(), largest)) == "~ {Int.min_value()} -> {largest}"
}

test "an amount that's composed with a replacement is a replacement" {
  expect compose(stocked, restock(10, 7), restock(2, -1)) == restock(5, -1)
  expect compose(stocked, restock(-1, 5), restock(10, 7)) == restock(-1, 2)
  expect compose(stocked, restock(2, -1), restock(7, 10)) fails conflict
    and "{conflict}" == "stock: expected at least 0, but found -1"
  expect compose(stocked, restock(7, 10), restock(2, -1)) fails conflict
    and "{conflict}" == "stock: expected 2, but found at least 3"
}

test "a removal expects its item's count exactly, and an addition takes in a later amount" {
  expect refusal(shelf, [bolts(7)], diff(shelf, [bolts(10)], []))
    == "[bolt].stock: expected 10, but found 7"

  both = compose(shelf, diff(shelf, [], [bolts(10)]), diff(shelf, [bolts(50)], [bolts(47)]))
  expect report(shelf, both) == `+ [bolt] at 0: {name: "bolt", stock: 7}`
}

test "a count is shown as a plain number, and its change is listed with an n" {
  expect show(stocked, bolts(1234)) == `{name: "bolt", stock: 1234}`
  expect changes(stocked, restock(largest, 0))
    == [Change { path: [:field("stock")], before: "n", after: "n - {largest}" }]
}

fn sale_of(name: Str) -> ShelfPatch? {
  diff(shelf, [Part { name, stock: 100 }], [Part { name, stock: 99 }])
}

test "a sale can follow an addition, unless the list can't have its part" {
  parts = ["p0", "p1", "p2"].map(name => Part { name, stock: 100 })
  day = compose(shelf, diff(shelf, parts[..2], parts), sale_of("p0"))
  expect report(shelf, compose(shelf, day, sale_of("p2"))).lines()
    == ["~ [p0].stock: n -> n - 1", `+ [p2] at 2: {name: "p2", stock: 99}`]
  expect compose(shelf, day, sale_of("p7")) fails conflict
    and "{conflict}" == "[p7]: expected a value, but found nothing"
}

type RackPatch = Items<Part, PartPatch>

fn rack(take job: Job<List<Part>, RackPatch>) -> Answer<List<Part>, RackPatch> {
  delta.list(job, stocked)
}

fn nuts(stock: Int) -> Part { Part { name: "nut", stock } }

test "a count belongs to its position in a positional list, and to its part in a list by id" {
  before: List<Part> = [bolts(10), nuts(20)]
  after: List<Part> = [bolts(7), nuts(20)]
  expect apply(rack, before.reversed(), diff(rack, before, after)) == [nuts(17), bolts(10)]
  expect apply(shelf, before.reversed(), diff(shelf, before, after)) == [nuts(20), bolts(7)]
}

data Supply { stock: Int, reserved: Int }
type SupplyPatch = Record2<Count, Count>

fn supply(take job: Job<Supply, SupplyPatch>) -> Answer<Supply, SupplyPatch> {
  delta.record2(
    job,
    value => (value.stock, value.reserved),
    (stock, reserved) => Supply { stock, reserved },
    "stock",
    count,
    "reserved",
    count,
  )
}

test "nothing keeps a rule that ties two counts" {
  booked = Supply { stock: 10, reserved: 8 }
  booking = diff(supply, Supply { stock: 10, reserved: 0 }, booked)
  expect apply(supply, booked, booking) == Supply { stock: 10, reserved: 16 }
}
