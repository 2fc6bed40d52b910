// Each different item, in the order in which it first comes.
pub fn distinct<T: Equal + Copy>(items: [T]) -> List<T> {
  claim every item in items { result.has(item) }
  claim every item in result { items.has(item) and result.count_of(item) == 1 }
  claim every j in 0..result.size {
    every i in 0..j { result[i] != result[j] }
  }

  var found = List<T>()
  for item in items {
    if not found.has(item) { found.push(item) }
  }

  found
}

expect distinct([3, 1, 3, 2, 1]) == [3, 1, 2]
