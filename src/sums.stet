// A lemma about sums, which the proofs of orders.stet and floors.stet share.

// If each item has its own key, a sum over the items is a sum over the keys that they have.
pub proof fn sum_by_key<T: Exact>(items: [T], key: fn(T) -> Size, count: Size, f: fn(Int) -> Int) {
  require items.all_distinct(key)
  claim items.sum(item => if key(item) < count { f(key(item)) } else { 0 })
    == range_list(0, count).sum(i => if items.any(item => key(item) == i) { f(i) } else { 0 })
  decreases count

  if count > 0 { sum_by_key(items, key, count - 1, f) }
}
