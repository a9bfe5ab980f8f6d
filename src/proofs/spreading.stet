// The search passes on all that the links allow, and no more.
part of spreading

// Whether the levels have only risen from `start`, and only as the links allow.
spec fn Search.is_from(self, start: [Int], links: [List<Size>], limits: [Int]) -> Bool {
  @levels.size == @has_had_turn.size == start.size
    and (every node, level in start { level <= @levels[node] })
    and keeps_seals(start, links, limits, @levels)
}

spec fn Search.forgets_nothing(self, links: [List<Size>], limits: [Int]) -> Bool {
  every node in 0..links.size { @is_handled(node, links, limits) }
}

// Whether the node has passed its level on, or has a turn to come.
spec fn Search.is_handled(self, node: Int, links: [List<Size>], limits: [Int]) -> Bool {
  0 <= node < links.size
    and links.size == @levels.size == @has_had_turn.size
    and (not @has_had_turn[node]
      or (any item in @pending.items() { item.1 == node })
      or is_passed(@levels[node], links[node], limits, @levels))
}

// Whether each target has all of the level that its limit lets in.
pub spec fn is_passed(level: Int, targets: [Size], limits: [Int], levels: [Int]) -> Bool {
  every to in targets {
    if to < limits.size and to < levels.size { min(level, limits[to]) <= levels[to] }
  }
}

// Whether every group that starts below a level, and is sealed against it, is still below it.
pub spec fn keeps_seals(start: [Int], links: [List<Size>], limits: [Int], levels: [Int]) -> Bool {
  every group: List<Size> {
    every level: Int {
      if is_sealed(group, level, links, limits) and is_below(group, level, start) {
        is_below(group, level, levels)
      }
    }
  }
}

// Whether no link from outside the group can bring the level in.
pub spec fn is_sealed(group: [Size], level: Int, links: [List<Size>], limits: [Int]) -> Bool {
  every from, targets in links {
    every to in targets {
      if group.has(to) and to < limits.size and level <= limits[to] { group.has(from) }
    }
  }
}

pub spec fn is_below(group: [Size], level: Int, levels: [Int]) -> Bool {
  every node, its_level in levels {
    if group.has(node) { its_level < level }
  }
}
