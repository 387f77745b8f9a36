# Notes

## Open questions
- Should the user's ordering also decide which keys are the same? Here it doesn't. `map` works on
  Stet's Map, whose keys are told apart by `==`, and the ordering sorts reports and new keys. Keys
  that should match some other way, such as without case, can be normalized before they're stored.
- Is content "unexpected" if the patch doesn't touch it? Here it isn't, so a patch still applies
  after someone changes another field or key.
- Should the patch of a `Map<Text, Int?>` be savable as JSON? Here it isn't, and README.md gives a way
  round. Allowing it needs another layout for `:replaced`, and patches that are already saved would
  then no longer load.
- Should a patch be refused if it would break a rule between a record's fields? Here `rebuild` can't
  refuse, so with `where start <= end`, raising `start` after someone has lowered `end` panics.
  README.md says to make such a record a leaf. A Conflict would need a `rebuild` that can fail.
- Should a list's patch expect the items that it keeps? Here it only expects their number, so an
  insertion still applies after someone has reordered them, beside other neighbors. Refusing that
  needs patches to carry some of the kept items.

## Rules that must always hold
They take it that my own functions compare and rebuild faithfully.

1. The difference of two values, applied to the first, gives me the second.
2. A patch followed by its inverse gives me back what I had.
3. A composed patch does just what its two patches do in turn, and refuses what they would refuse.
4. A patch never overwrites content that it didn't expect. It's refused whole, and I keep my value.
5. A report shows every change that a patch makes, and the report of two equal values is empty.

## Other rules
- "The same" means by the user's equality, so with one that ignores case, undo may not restore case.
- A change composed with its undoing isn't none. It reports nothing, but still expects its old content.
- A diff is refused by the value that it has already made. A composed patch that shifts a list's
  items may not be.
- A conflict names only the first mismatch that's found. In a list, it gives the item's position
  before the patch, or for a composition, between the two patches.
- A Map's order isn't part of its value. A patch keeps the order of the entries that stay, and adds
  new ones last, in key order. So undoing a removal puts that key last.
- A report gives a removed list item's old position, and any other item's new one.
- `+` and `-` at an index or a key mean that the item or the key comes or goes. One that stays, and is
  set to none, is reported as `~ [0]: 1 -> none`. An optional field that's set to none is a `-`.
- Where one optional is directly inside another, both of their nones are shown as `none`.
- A list's patch knows nothing of the items that it keeps. So it applies to any list of that size
  with the expected items at the positions it touches, and a composed one may report an item as
  removed and added again even though the items in between are equal to it.
- `float` takes any two NaNs to be the same, and 0 and -0 to differ.
- A format that hides a secret hides it from reports and conflicts, but the patch still carries it.
