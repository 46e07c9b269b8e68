// Finds the entries that were written after others, going by what each one answers or quotes.
import graph { Graph }
import ./bundle { Entry }

spec fn refers_to(entry: Entry, target: Int) -> Bool {
  (entry.answers is some(parent) and parent.target == target)
    or any part in entry.body.parts { part is :quote(quote) and quote.target == target }
}

spec fn leads_to(entries: [Entry], at: Int, is_goal: [Bool], steps: Int) -> Bool {
  decreases steps

  steps > 0 and 0 <= at < entries.size and any target in 0..is_goal.size {
    refers_to(entries[at], target)
      and (is_goal[target] or leads_to(entries, target, is_goal, steps - 1))
  }
}

// The entry at `at` answers or quotes one of the flagged entries, directly or down a thread.
pub spec fn comes_after(entries: [Entry], at: Int, is_flagged: [Bool]) -> Bool {
  any steps: Size { leads_to(entries, at, is_flagged, steps) }
}

pub spec fn flags(size: Int, chosen: [Size]) -> [Bool] {
  range_list(0, size).map(at => any position in chosen { position == at })
}

pub spec fn has_only_references(followers: Graph, entries: [Entry]) -> Bool {
  followers.node_count == entries.size and every target in 0..entries.size {
    every at in followers.successors(target) {
      at < entries.size and refers_to(entries[at], target)
    }
  }
}

// Returns a graph that leads from each entry to those that answer or quote it.
pub fn followers(entries: [Entry]) -> Graph {
  claim has_only_references(result, entries)

  var edges = List<(Int, Int)>()
  for at, entry in entries {
    invariant every edge in edges {
      0 <= edge.1 < entries.size and refers_to(entries[edge.1], edge.0)
    }

    if entry.answers is some(parent) { edges.push((parent.target, at)) }
    for part in entry.body.parts {
      if part is :quote(quote) { edges.push((quote.target, at)) }
    }
  }

  Graph.from_edges(entries.size, edges) else panic("a reference is to one of the entries")
}

// Returns a flag for each entry, which is set if it comes after one of `earlier`.
pub fn later_than(entries: [Entry], followers: Graph, earlier: [Size]) -> List<Bool> {
  proved require has_only_references(followers, entries)
  claim result.size == entries.size
  claim every at, is_later in result {
    if is_later { comes_after(entries, at, flags(entries.size, earlier)) }
  }

  next = earlier.flat_map(at => followers.successors(at).map(follower => Int(follower)))

  // allow(slow-guard): checking the starts costs less than the search from them
  reached = followers.reachable(next)
  spec is_goal = flags(entries.size, earlier)
  prove every at in next { leads_to(entries, at, is_goal, 1) }
  var is_later = List.filled(entries.size, false)
  for done, at in reached {
    // The search finds each entry by one step from a start, or from one that it found before.
    invariant every before in 0..done { leads_to(entries, reached[before], is_goal, done) }
    invariant every position, flag in is_later {
      if flag { leads_to(entries, position, is_goal, done) }
    }

    proof one_more_step(entries, is_goal, done)
    is_later[at] = true
  }

  is_later
}

proof fn one_more_step(entries: [Entry], is_goal: [Bool], steps: Int) {
  claim every at in 0..entries.size {
    if leads_to(entries, at, is_goal, steps) { leads_to(entries, at, is_goal, steps + 1) }
  }

  if steps > 0 { one_more_step(entries, is_goal, steps - 1) }
}
