// Lemmas about any list.

pub proof fn filter_after_map<T: Exact>(
  items: [T],
  change: fn(T) -> T,
  keep: fn(T) -> Bool,
  keep_changed: fn(T) -> Bool,
) {
  require every item in items { keep_changed(change(item)) == keep(item) }
  claim identical(items.map(change).filter(keep_changed), items.filter(keep).map(change))
}

pub proof fn flat_map_after_map<T: Exact, U: Exact>(
  items: [T],
  before: fn(T) -> [U],
  after: fn(T) -> [U],
  change: fn(U) -> U,
) {
  require every item in items { identical(after(item), before(item).map(change)) }
  claim identical(items.flat_map(after), items.flat_map(before).map(change))
}
