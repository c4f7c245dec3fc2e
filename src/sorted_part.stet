// Finds one page of a sorted list, without holding a key for each item. A path's key can take 4 KB,
// and many paths may differ only at their ends.
import random

// Returns the positions that a stable sort of `count` items would put from `start` up to `end`. It
// holds about `most_keys` keys at once, and asks for each item's key once or twice on average.
pub fn positions<K: Copy + Owned, E>(
  count: Size,
  start: Size,
  end: Size,
  key_of: fn(Size) -> K fails E,
  is_before: fn(K, K) -> Bool,
  most_keys: Size = 64,
) -> List<Size> fails E {
  require start <= end <= count and most_keys >= 2

  // Once they're shuffled, the first few of any group are a fair sample of it.
  var shuffled = List.filled_by(count, i => Size(i)), rng = random.new(count)
  rng.shuffle(edit shuffled)
  select(
    shuffled,
    start,
    end,
    i => (key_of(i), i),
    (a, b) => {
      is_before(a.0, b.0) or (not is_before(b.0, a.0) and a.1 < b.1)
    },
    most_keys,
  )
}

// Splits the items into groups at a sample of them, and only sorts the groups that are wanted. No
// two items may tie, so each group is smaller than the whole.
// allow(may-not-terminate): each group is smaller than the whole, and on average far smaller
fn select<K: Copy + Owned, E>(
  items: [Size],
  start: Int,
  end: Int,
  key_of: fn(Size) -> (K, Size) fails E,
  is_before: fn((K, Size), (K, Size)) -> Bool,
  most_keys: Size,
) -> List<Size> fails E {
  var sample = items[..min(items.size, most_keys)].map(item => key_of(item))
  sample.sort_with((a, b) => is_before(a, b))
  if items.size <= most_keys { return sample[start..end].map(it => it.1) }

  var groups = List.filled(sample.size + 1, List<Size>())
  for item in items {
    key = key_of(item)
    groups[sample.partition_point(it => is_before(it, key))].push(item)
  }

  sample.clear()
  var found = List<Size>(), passed = 0
  for group in groups {
    (from, to) = (max(start - passed, 0), min(end - passed, group.size))
    if from < to {
      found += select(group, from, to, key_of, is_before, most_keys)
    }

    passed += group.size
  }

  found
}

test "any part is what a plain sort gives, ties and all" (keys: List<u8>, a: u8, b: u8) {
  (one, other) = (Int(a) % (keys.size + 1), Int(b) % (keys.size + 1))
  (start, end) = (min(one, other), max(one, other))
  found =
    positions(keys.size, start, end, i => keys[i] % 8, (x, y) => x < y, most_keys: each(2, 3, 64))
  expect found == List.filled_by(keys.size, i => Size(i)).sorted_by(i => keys[i] % 8)[start..end]
}
