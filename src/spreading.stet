// Spreads levels through a graph that may have cycles (the widest-path problem). A node passes its
// level to those that it links to, but raises none above that one's limit. In influence.news_of, a
// node is an event, and its level is its news of one machine.
part proofs/spreading

// `pending` has the nodes that rose after their turn, each with its new level.
type Search { levels: List<Int>, has_had_turn: List<Bool>, pending: Heap<(Int, Size)> }

// Returns each node's level once none can rise. `start`, `links` and `limits` are by node. `order`
// has all the nodes, and it's quickest if few links go against it.
pub fn spread(start: [Int], links: [List<Size>], limits: [Int], order: [Size]) -> List<Int> {
  require start.size == links.size == limits.size
  claim result.size == start.size, every node, level in start { level <= result[node] }
  claim every from in order {
    from < result.size and is_passed(result[from], links[from], limits, result)
  }

  claim keeps_seals(start, links, limits, result)

  var search = Search {
    levels: start,
    has_had_turn: List.filled(start.size, false),
    pending: Heap(),
  }

  for node in order {
    invariant search.is_from(start, links, limits), search.forgets_nothing(links, limits)

    search.pass_on(node, links, limits)
  }

  // The highest level goes first, so no node rises twice here. Other orders can take quadratic
  // time.
  loop {
    invariant search.is_from(start, links, limits), search.forgets_nothing(links, limits)
    invariant every done in order { search.has_had_turn.get(done) == true }

    (_, node) = search.pending.pop(is_higher) else return search.levels
    search.pass_on(node, links, limits)
  }
}

fn Search.pass_on(edit self, from: Size, links: [List<Size>], limits: [Int]) {
  require @levels.size == @has_had_turn.size == links.size == limits.size, from < links.size
  claim @is_from(old @levels, links, limits)
  claim every node, has_had in @has_had_turn {
    has_had == (node == from or (old @has_had_turn)[node])
  }

  claim every node in 0..links.size {
    if node == from or (old self).is_handled(node, links, limits) {
      @is_handled(node, links, limits)
    }
  }

  level = @levels[from]
  for done, to in links[from] {
    invariant @is_from(old @levels, links, limits), @levels[from] == level
    invariant is_passed(level, links[from][..done], limits, @levels)
    invariant every node in 0..links.size {
      if (old self).is_handled(node, links, limits) { @is_handled(node, links, limits) }
    }

    passed = min(level, limits[to])
    if passed > @levels[to] {
      @levels[to] = passed
      if @has_had_turn[to] { @pending.push((passed, to), is_higher) }
    }
  }

  @has_had_turn[from] = true
}

fn is_higher(first: (Int, Size), second: (Int, Size)) -> Bool { first.0 > second.0 }
