// The numbers that tell one job, tank or machine from another.

pub fn are_distinct<T: Key + Copy + Owned>(items: [T]) -> Bool { Set.of(items).size == items.size }

pub fn unused_id(ids: [Int]) -> Int {
  var id = (ids.max() else 0).checked_add(1) else 1
  while ids.has(id) { id += 1 }
  id
}
