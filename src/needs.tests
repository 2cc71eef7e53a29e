fn sources(needs: [List<Size>], ranks: [Int]) -> List<Size> {
  find_keepers(needs, ranks).map(keeper => keeper.source)
}

test "a file is kept by the whole chain above it, and not by what it needs" {
  expect find_keepers([[1], [2], []], [9, 1, 5])
    == [Keeper { source: 0 }, Keeper { source: 0, via: 0 }, Keeper { source: 0, via: 1 }]
  expect sources([[1], []], [1, 9]) == [0, 1]
}

test "files that need each other wait for the last of them" {
  expect sources([[1], [2], [0]], [1, 3, 2]) == [1, 1, 1]
  expect sources([[0]], [4]) == [0]
}

test "a marked needer is found through unmarked files, and never among those that are needed" {
  chain: List<List<Size>> = [[1], [2], []]
  expect marked_needer(chain, [true, false, false], 2) == 0
  expect marked_needer(chain, [false, false, true], 1) is none
}

type Position = Int where 0 <= it < 6

test "each file gets the highest rank that can reach it" (
  links: List<(Position, Position)>,
  own: [Position; 6],
) {
  var needs = List.filled(6, List<Size>()), expected: List<Int> = own.map(rank => Int(rank))
  for (from, to) in links { needs[from].push(to) }
  for _ in 0..6 {
    for (from, to) in links { expected[to] = max(expected[to], expected[from]) }
  }

  ranks = own.map(rank => Int(rank))
  expect sources(needs, ranks).map(source => ranks[source]) == expected

  // The screen follows `via` to explain a date, so that has to end at the source.
  keepers = find_keepers(needs, ranks)
  for start, keeper in keepers {
    var at = start
    for _ in 0..6 { at = keepers[at].via else at }
    expect at == keeper.source and keepers[at].via is none
  }
}

test "a long chain is followed to its end" {
  count = 50_000
  needs = List.filled_by(count, at => if at + 1 < count { [Size(at + 1)] } else { List<Size>() })
  expect sources(needs, List.filled_by(count, at => count - at)).all(source => source == 0)
}
