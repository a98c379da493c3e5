// Decides which files can go back to their earlier paths, and in what order.
//
// A path is given to one file at most, and only if it's free or its present file is leaving it. So
// the moves form chains, which can be made one at a time starting at a free path, and cycles, which
// have to be made at once. A chain that starts at a file that's staying can't be made at all.

// A file's path now and its earlier one. Either is none if it doesn't exist at that time.
pub data Move { from: Text?, to: Text? }

// Each group is the positions of moves that have to be saved together. Making the groups in order
// never puts two files at one path. The moves that are in none of them are blocked.
//
// If several files want one path, it goes to the one that's already there, or else to the last in
// `moves`.
pub fn in_groups(moves: [Move], is_taken: fn(Str) -> Bool) -> List<List<Size>> {
  var arriving = Map<Text, Size>()
  for at, move in moves {
    if move.to is some(path) { arriving[path] = at }
  }

  for at, move in moves {
    if move.to is some(path) and move.from == move.to { arriving[path] = at }
  }

  var groups = List<List<Size>>(), is_seen = List.filled(moves.size, false)
  for at, move in moves {
    can_go_first = match move.to {
      none => true
      some(path) => arriving.get(path) == at and (move.from == move.to or not is_taken(path))
    }

    if not can_go_first { continue }
    for step in follow(moves, arriving, at, edit is_seen) { groups.push([step]) }
  }

  for at, move in moves {
    if move.to is not some(path) or arriving.get(path) != at { continue }
    steps = follow(moves, arriving, at, edit is_seen)
    if steps.last() is some(last) and moves[last].from == move.to { groups.push(steps) }
  }

  groups
}

// Returns `first`, then the move into the path that it leaves, and so on, as far as any that has
// been seen.
fn follow(
  moves: [Move],
  arriving: Map<Text, Size>,
  first: Size,
  edit is_seen: List<Bool>,
) -> List<Size> {
  var steps = List<Size>(), at = first
  while not is_seen[at] {
    is_seen[at] = true
    steps.push(at)
    vacated = moves[at].from else break
    at = arriving.get(vacated) else break
  }

  steps
}
