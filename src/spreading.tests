type Node = Int where 0 <= it < 8

test "a level goes round a cycle, and drops to each limit on its way" {
  expect spread([0, 0, 9, 7], [[3], [0], [1], [2]], [9, 5, 0, 9], [0, 1, 2, 3]) == [5, 5, 9, 7]
}

test "agrees with passing over every link, again and again" (
  start: [i8; 8],
  pairs: List<(Node, Node)>,
  limits: [i8; 8],
) {
  var links = List.filled(8, List<Size>()), levels = copy start
  for (from, to) in pairs { links[from].push(to) }
  for _ in 0..8 {
    for (from, to) in pairs { levels[to] = max(levels[to], min(levels[from], limits[to])) }
  }

  expect spread(widened(start), links, widened(limits), [0, 1, 2, 3, 4, 5, 6, 7]) == widened(levels)
}

fn widened(levels: [i8]) -> List<Int> { levels.map(level => Int(level)) }
