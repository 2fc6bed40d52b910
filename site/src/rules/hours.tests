// The spans of the rows, for a day with this one entry in each of some hours.
fn spans(entries: [(Int, Entry)]) -> List<(Int, Int)> {
  var hours = List.filled(hours_a_service_day, List<Entry>())
  for (hour, entry) in entries { hours[hour].push(entry) }
  collapse(hours).map(row => (Int(row.first_hour), Int(row.last_hour)))
}

const plain = Entry { minute: 15, letter: none }
const short = Entry { minute: 15, letter: "N" }

test "hours that repeat share a row, unless a letter differs" {
  expect spans([(6, plain), (7, plain), (8, plain), (9, short)]) == [(6, 8), (9, 9)]
}

test "a row doesn't reach across an empty hour, or across midnight" {
  expect spans([(6, plain), (8, plain)]) == [(6, 6), (8, 8)]
  expect spans([(22, plain), (23, plain), (24, plain), (25, plain)]) == [(22, 23), (24, 25)]
}

expect spans([]).is_empty()
