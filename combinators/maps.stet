// Maps, which are patched a key at a time. To a patch, each key holds an optional value.

part of delta

// The patch for a map has an entry for each key that it touches, and expects nothing of the others.
pub type Entries<K, V, P> = Map<K, Optional<V, P>>

// Diffs a Map. Reports list its keys in the order of `comes_before`. The Map itself decides which
// keys are the same, so an ordering with ties loses nothing.
//
// A patched map keeps its entries in their order, and has the new ones after them, in key order.
pub fn map<K: Key + Copy, V, P>(
  take job: Job<Map<K, V>, Entries<K, V, P>>,
  comes_before: pure fn(K, K) -> Bool,
  format_key: pure fn(K) -> Text,
  differ: Differ<V, P>,
) -> Answer<Map<K, V>, Entries<K, V, P>> {
  by_key(job, comes_before, format_key, entry => optional(entry, differ))
}

// Diffs a Map whose keys are text, in the order of their bytes.
pub fn text_map<V, P>(
  take job: Job<Map<Text, V>, Entries<Text, V, P>>,
  differ: Differ<V, P>,
) -> Answer<Map<Text, V>, Entries<Text, V, P>> {
  map(job, (a, b) => a < b, key => quoted(key), differ)
}

internal fn by_key<K: Key + Copy, V, C>(
  take job: Job<Map<K, V>, Map<K, C>>,
  comes_before: pure fn(K, K) -> Bool,
  format_key: pure fn(K) -> Text,
  entry: Differ<V?, C>,
) -> Answer<Map<K, V>, Map<K, C>> {
  answer(
    job,
    on_diff: (before, after, purpose) => {
      patch = diff_entries(before, after, entry, purpose)
      if patch.is_empty() { none } else { patch }
    },
    on_same: (a, b) => are_same_entries(a, b, entry),
    on_apply: (entries, patch) => {
      apply_entries(entries, patch, comes_before, format_key, entry)
    },
    on_invert: patch => invert_entries(patch, entry),
    on_compose: (earlier, later) => { compose_entries(earlier, later, format_key, entry) },
    on_report: (patch, purpose) => report_entries(patch, comes_before, format_key, entry, purpose),
    on_render: entries => {
      var written = List<Rendering>()
      for (key, value) in take in_key_order(entries, comes_before) {
        written.push(render(entry, some(value)).with_prefix("{format_key(key)}: "))
      }

      enclosed("\{", written, "}")
    },
  )
}

fn are_same_entries<K: Key + Copy, V, C>(
  take a: Map<K, V>,
  take b: Map<K, V>,
  entry: Differ<V?, C>,
) -> Bool {
  var unmatched = take b
  for (key, value) in take a.into_list() {
    if not are_same(entry, some(value), unmatched.swap_remove(key)) { return false }
  }

  unmatched.is_empty()
}

fn diff_entries<K: Key + Copy, V, C>(
  take before: Map<K, V>,
  take after: Map<K, V>,
  entry: Differ<V?, C>,
  purpose: Purpose,
) -> Map<K, C> {
  var patch = Map<K, C>(), unmatched = take after
  for (key, value) in take before.into_list() {
    change = take diff_part(entry, some(value), unmatched.swap_remove(key), purpose) else continue
    patch[key] = change
  }

  for (key, value) in take unmatched.into_list() {
    change = take diff_part(entry, none, some(value), purpose) else continue
    patch[key] = change
  }

  patch
}

// This builds a new map, since taking a value out of the old one would move another into its place.
fn apply_entries<K: Key + Copy, V, C>(
  take entries: Map<K, V>,
  take patch: Map<K, C>,
  comes_before: pure fn(K, K) -> Bool,
  format_key: pure fn(K) -> Text,
  entry: Differ<V?, C>,
) -> Map<K, V> fails Difference {
  var patched = Map<K, V>(), unused = take patch
  patched.reserve(entries.size)
  for (key, value) in take entries.into_list() {
    kept = apply_part(entry, some(value), unused.swap_remove(key)) catch e {
      fail e.under(:key(format_key(key)))
    }

    if take kept is some(new_value) { patched[key] = new_value }
  }

  for (key, change) in take in_key_order(unused, comes_before) {
    added = apply_change(entry, none, change) catch e { fail e.under(:key(format_key(key))) }
    if take added is some(value) { patched[key] = value }
  }

  patched
}

fn invert_entries<K: Key + Copy, V, C>(take patch: Map<K, C>, entry: Differ<V?, C>) -> Map<K, C> {
  var inverse = Map<K, C>()
  for (key, change) in take patch.into_list() { inverse[key] = invert_change(entry, change) }
  inverse
}

fn compose_entries<K: Key + Copy, V, C>(
  take earlier: Map<K, C>,
  take later: Map<K, C>,
  format_key: pure fn(K) -> Text,
  entry: Differ<V?, C>,
) -> Map<K, C> fails Difference {
  var both = take earlier
  for (key, second) in take later.into_list() {
    change = match take both.swap_remove(key) {
      none => second
      some(first) => compose_change(entry, first, second) catch e {
        fail e.under(:key(format_key(key)))
      }
    }

    both[key] = change
  }

  both
}

fn report_entries<K: Key + Copy, V, C>(
  take patch: Map<K, C>,
  comes_before: pure fn(K, K) -> Bool,
  format_key: pure fn(K) -> Text,
  entry: Differ<V?, C>,
  purpose: Purpose,
) -> List<Finding> {
  var findings = List<Finding>()
  for (key, change) in take in_key_order(patch, comes_before) {
    inside = report_change(entry, change, purpose)
    findings.append(all_under(:key(format_key(key)), inside))
  }

  findings
}

fn in_key_order<K: Key, V>(
  take entries: Map<K, V>,
  comes_before: pure fn(K, K) -> Bool,
) -> List<(K, V)> {
  var pairs = entries.into_list()
  pairs.sort_with((a, b) => comes_before(a.0, b.0))
  pairs
}
