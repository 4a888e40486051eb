// Says that a list's items are in order, or that no two are the same. These are only for claims.

// Says whether each item is related in this way to every later one.
pub spec fn is_ordered<T: Exact>(items: [T], is_before: fn(T, T) -> Bool) -> Bool {
  every j in 0..items.size {
    every i in 0..j { is_before(items[i], items[j]) }
  }
}

pub spec fn is_rising<T: Exact + Ordered>(items: [T]) -> Bool { is_ordered(items, (a, b) => a < b) }

pub spec fn is_rising_by<T: Exact, K: Exact + Ordered>(items: [T], key: fn(T) -> K) -> Bool {
  is_ordered(items, (a, b) => key(a) < key(b))
}

pub spec fn never_falls<T: Exact + Ordered>(items: [T]) -> Bool {
  is_ordered(items, (a, b) => a <= b)
}

pub spec fn is_distinct<T: Exact + Equal>(items: [T]) -> Bool {
  is_ordered(items, (a, b) => a != b)
}

pub spec fn is_distinct_by<T: Exact, K: Exact + Equal>(items: [T], key: fn(T) -> K) -> Bool {
  is_ordered(items, (a, b) => key(a) != key(b))
}
