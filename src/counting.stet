// Lemmas about counts.

// If each item passes `whole` as often as it passes the two parts together, so does the list.
pub proof fn adds_up<T: Exact>(
  items: [T],
  whole: fn(T) -> Bool,
  first: fn(T) -> Bool,
  second: fn(T) -> Bool,
) {
  require every item in items { Int(whole(item)) == Int(first(item)) + Int(second(item)) }
  claim items.count(whole) == items.count(first) + items.count(second)
}
