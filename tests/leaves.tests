import delta { Conflict, Leaf, apply, compose, diff, float, invert, plain, report, text }
import ./laws { check_laws }
import ./samples { host_name, password }

test "a leaf's patch carries what it replaces" {
  patch = diff<Int, Leaf<Int>>(plain, 1, 2)
  expect patch == Leaf { before: 1, after: 2 }
  expect apply(plain, 1, patch) == 2
  expect report<Int, Leaf<Int>>(plain, patch) == "~ 1 -> 2"
}

test "equal values have no patch, and an empty report" {
  expect diff(text, "same", "same") is none
  expect apply(text, "any", none) == "any"
  expect report(text, none) == ""
}

test "a patch refuses a value that it doesn't expect, even the one that it makes" {
  patch = diff(text, "a", "b")
  expect apply(text, "c", patch) fails Conflict { expected: some(`"a"`), found: some(`"c"`), .. }
  expect apply(text, "b", patch) fails Conflict { .. }
}

test "a line break in a text stays on its line of the report" {
  expect report(text, diff(text, "", "a\n+ b")) == `~ "" -> "a\n+ b"`
}

test "a NaN can be replaced, and the sign of a zero isn't lost" {
  nan = 0.0 / 0.0
  expect diff(float, nan, -nan) is none
  expect apply(float, nan, diff(float, nan, 1.5)) == 1.5
  expect apply(float, 0.0, diff(float, 0.0, -0.0)).bits() == (-0.0).bits()
  expect report(float, diff(float, 0.0, -0.0)) == "~ 0 -> -0"
}

test "a change is reported even if its formatting hides it" {
  patch = diff(password, "old", "new")
  expect report(password, patch) == "~ *** -> ***"
  message = apply(password, "other", patch) catch conflict { "{conflict}" }
  expect message == "expected ***, but found ***"
}

test "the user's equality decides what differs and what conflicts" {
  expect diff(host_name, "Web", "WEB") is none
  expect apply(host_name, "WEB", diff(host_name, "web", "db")) == "db"
}

test "an inverse swaps the two sides" {
  expect invert(text, diff(text, "a", "b")) == Leaf<Text> { before: "b", after: "a" }
  expect invert(text, none) is none
}

test "patches that aren't consecutive don't compose" {
  expect compose(text, diff(text, "a", "b"), diff(text, "c", "d")) fails Conflict {
    expected: some(`"c"`),
    found: some(`"b"`),
    ..,
  }
}

test "a change and its undoing report nothing, but still refuse other content" {
  both = compose(text, diff(text, "a", "b"), diff(text, "b", "a"))
  expect report(text, both) == ""
  expect apply(text, "a", both) == "a"
  expect apply(text, "c", both) fails Conflict { .. }
}

test "leaves keep the laws" {
  check_laws<Int, Leaf<Int>>(plain, [1, 2, 3])
  check_laws(float, [0.0, 1.5, F64.infinity()])
}
