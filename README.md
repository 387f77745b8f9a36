# delta

Typed diffs and patches for your own records, variants, maps, lists and recursive types. Write one
function for a type, its *differ*, and you can diff its values, report the changes, and apply,
invert and compose the patches.

Add it with `stet add PATH/TO/delta you/delta`, and then:

```stet
import you/delta { Answer, Job, Leaf, Record2 }

data Server { host: Text, port: Int }

// A patch's type has the same shape as its differ.
type ServerPatch = Record2<Leaf<Text>, Leaf<Int>>

fn server(take job: Job<Server, ServerPatch>) -> Answer<Server, ServerPatch> {
  delta.record2(
    job,
    value => (value.host, value.port),  // Takes it apart.
    (host, port) => Server { host, port },  // Rebuilds it.
    "host",
    delta.text,
    "port",
    delta.plain,
  )
}

fn main() {
  before = Server { host: "a.example", port: 80 }
  patch = delta.diff(server, before, Server { host: "a.example", port: 443 })
  Console.print(delta.report(server, patch))  // ~ port: 80 -> 443

  after = delta.apply(server, before, patch)
  restored = delta.apply(server, after, delta.invert(server, patch))
  Console.print(delta.show(server, restored))  // {host: "a.example", port: 80}

  _ = delta.apply(server, after, patch) catch conflict {
    Console.print("{conflict}")  // port: expected 80, but found 443
    return
  }
}
```

[demo/main.stet](demo/main.stet) previews a deployment and keeps an editor's undo history, with a
variant, a map, a list and a recursive type. Run it with `stet run demo/main.stet`.

## Operations
Each takes the differ first. A patch is a `P?`, where none changes nothing. It's plain data, which
you can compare, match on, or save in a record that `is Json`, with [one limit](#saving-patches).

| Call | Returns |
|-|-|
| `diff(differ, before, after)` | The patch from one to the other, or none if they're the same |
| `apply(differ, value, patch)` | The patched value. On unexpected content it fails with a `Conflict`, and your value is as it was |
| `invert(differ, patch)` | The patch that undoes it |
| `compose(differ, earlier, later)` | One patch for both. It fails with a `Conflict` if `later` can't follow `earlier` |
| `report(differ, patch)` | A line for each change, marked `+`, `-` or `~` |
| `changes(differ, patch)` | The same as a list of `Change { path, before, after }`, for a layout of your own |
| `show(differ, value)` | A value as a report would write it |

A patch carries what it replaces or removes, and expects to find that. It expects nothing of the
fields and keys that it leaves alone. A list's patch also expects the list's size.

## Combinators
Each takes the job first. Where one needs a differ, pass a function's name, or a closure such as
`part => delta.list(part, server)`.

| For | Combinator, after the job | Patch type |
|-|-|-|
| Any leaf | `leaf(equal, format)` | `Leaf<T>` |
| Common leaves | `plain` (Int, Bool, simple variants), `text`, `float` | `Leaf<T>` |
| A record | `record2(apart, rebuild, name, differ, name, differ)`, up to `record6` | `Record2<P1, P2>` |
| A record of one field | `record1(apart, rebuild, name, differ)` | The field's |
| A variant | `variant2(apart, rebuild, name, differ, name, differ)`, up to `variant6` | `Variant2<T, P1, P2>` |
| A case that holds nothing | `empty` | `Empty` |
| An optional | `optional(differ)` | `Optional<T, P>` |
| A Map | `map(comes_before, format_key, differ)`, or `text_map(differ)` | `Entries<K, V, P>` |
| A List | `list(differ)` | `Items<T, P>` |
| A recursive type | `recursive(patch => patch.value, MyPatch, differ)` | `type MyPatch = distinct Box<…>` |
| Anything that converts to one of those | `convert(apart, rebuild, differ)` | The differ's |
| A patch type of your own | `convert_patch(unwrap, wrap, differ)` | Yours |

- **Your functions have to be faithful.** `equal` is an equivalence, and `apart` and `rebuild` undo
  each other for any parts. Formatting and key order only affect what's shown, and where new keys go.
- **If a rule ties a record's fields together,** such as `start <= end`, make the record a leaf.
  Patched a field at a time, it could be rebuilt from fields that break the rule.
- **A variant** comes apart into a `OneOf2` to `OneOf6`. Write that type on `rebuild`'s parameter,
  as the demo does.
- **For more than six fields or cases,** group some in a tuple or a OneOf, and name the group `""`.
  They're then reported as if they weren't grouped.
- **A list is diffed by position.** One run of added or removed items is found anywhere, but other
  shifts show as changes to each item. If items have ids, a Map gives smaller patches.
- **Cost.** The operations take their arguments, so one that you still use is copied once. In a
  recursive variant, write `match take` in `apart` and `rebuild`, so that each level isn't copied
  too. A differ recurses as deep as its value, and panics if the stack runs out. A linked list of
  50,000 fits the usual one.

## Saving patches
A patch carries values, so their types have to be ones that JSON can hold. And JSON has only one
null, so the compiler refuses to save a patch in which one optional lies directly inside another.
That's the patch of `optional` around `optional`, and of a map whose values are optional, such as
`Map<Text, Int?>`, which has to tell a missing key from a none. To save one, put the inner optional
in a record, as [tests/saving.tests](tests/saving.tests) does. A `List<Int?>` or an optional field
needs nothing of the kind.

## What's proved, and what's tested
The three laws are that a diff applied to the first value gives the second, that an inverse undoes
its patch, and that a composed patch gives the same result or refusal as its two patches in turn.

**Proved,** in [proved.stet](proved.stet), for calls that return:
- `leaf` (given an exact equality), `plain` and `text` keep the laws, and a `plain` patch accepts
  only the value that it replaces.
- `record2`, `variant2`, `optional`, `convert`, `convert_patch` and `recursive` keep the laws, given
  any differs for their parts that do, and faithful functions.
- With a differ that keeps the laws, no patch takes two different values to the same one, so it
  can't overwrite content that it doesn't carry.

Those proofs are checked with Ints as the parts, and the code is the same for every type. Each is
about one combinator, so a whole recursive differ isn't proved, and nor is the absence of panics.

**Only tested:** the laws for maps, lists, `float`, `empty`, `record1`, wider records and variants,
and whole recursive types; all reports and the wording of conflicts; that a refusal leaves your
value alone; and saving patches as JSON. The tests try every pair of patches among a few values,
and check generated editing sessions against snapshots. A script runs a million entries, and a chain
2,000 deep, through every operation.
