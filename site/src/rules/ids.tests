expect unused_id([1, Int.max_value()]) == 2

test "there's an unused id, whichever ids an opened plan has" (ids: List<Int>) {
  expect not ids.has(unused_id(ids))
}
