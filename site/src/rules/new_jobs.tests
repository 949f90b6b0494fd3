expect unused_id([1, Int.max_value()]) == 2
