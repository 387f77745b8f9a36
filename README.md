# delta

Typed diffs and patches for your own records, variants, maps and recursive types.
