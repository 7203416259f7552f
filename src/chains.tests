// 0 is over 1 and 2, which are both over 3, and that's over 5. Nothing is linked to 4.
fn trench() -> Chains {
  ends: List<(Size, Size)> = [(0, 1), (0, 2), (1, 3), (2, 3), (3, 5)]
  Chains.of(ends.map(((upper, lower)) => Link { upper, lower, note: 0 }), 6)
}

fn least(way: Way, deposits: [Size], keys: [Key]) -> List<Size> {
  trench().least_leading_to(way, deposits, keys, trench().span(deposits))
}

test "a span has what's between its deposits, and nothing beyond them" {
  expect trench().span([3, 0]).keys().sorted() == [0, 1, 2, 3]
  expect trench().span([1, 5]).keys().sorted() == [1, 3, 5]
  expect trench().span([]).is_empty()
}

test "the least key is carried along chains, either way" {
  expect least(:down, [1, 2, 4, 5], [(2, 0), (1, 0), (0, 0), (3, 0)]) == [0, 1, 2, 1]
  expect least(:up, [0, 4, 5], [(1, 2), (0, 0), (1, 1)]) == [2, 1, 2]
}

test "a deposit that's given twice leads to itself" {
  expect least(each(Way.all), [4, 4], [(2, 0), (1, 0)]) == [1, 1]
}
