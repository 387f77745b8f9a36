import delta { Answer, Job, Leaf, OneOf6, Variant6, apply, compose, diff, plain, report, variant6 }
import ./laws { check_laws }

type Slot = OneOf6<Int, Int, Int, Int, Int, Int>
type Number = Leaf<Int>
type SlotPatch = Variant6<Slot, Number, Number, Number, Number, Number, Number>

// variant6 calls variant5, and so on, so this covers them all. The cases hold the same type, so
// that mixing two of them up would compile.
fn slot(take job: Job<Slot, SlotPatch>) -> Answer<Slot, SlotPatch> {
  variant6(
    job,
    value => value,
    held => held,
    "first",
    plain,
    "second",
    plain,
    "third",
    plain,
    "fourth",
    plain,
    "fifth",
    plain,
    "sixth",
    plain,
  )
}

fn holding(n: Int) -> List<Slot> {
  [:first(n), :second(n), :third(n), :fourth(n), :fifth(n), :sixth(n)]
}

test "a patch has the case that it changes, and a report has its name" {
  at = each(0..6)
  patch = diff(slot, holding(1)[at], holding(2)[at])
  expect patch is some(:changed(change)) and change.name == holding(1)[at].name
  expect report(slot, patch) == "~ {holding(1)[at].name}: 1 -> 2"
}

test "any two cases replace each other, and refuse each other's changes" {
  one = holding(1)[each(0..6)]
  other = holding(1)[each(0..6)]
  if one == other { return }

  expect diff(slot, one, other) == some(:replaced(one, other))
  expect report(slot, diff(slot, one, other)) == "~ {one.name}(1) -> {other.name}(1)"
  expect apply(slot, other, raise(one)) fails refusal
    and "{refusal}" == "expected {one.name}, but found {other.name}(1)"

  expect compose(slot, raise(other), raise(one)) fails refusal
    and "{refusal}" == "expected {one.name}, but found {other.name}"
}

fn raise(from: Slot) -> SlotPatch? {
  diff(slot, from, holding(2).first_where(to => to.name == from.name) else panic("no such case"))
}

test "wide variants keep the laws" { check_laws(slot, holding(1) + holding(2)) }
