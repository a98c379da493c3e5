// Decides which files can go back to their earlier paths, and in what order.
//
// A path is given to one file at most, and only if it's free or its present file is leaving it. So
// the moves form chains, which can be made one at a time starting at a free path, and cycles, which
// have to be made at once. A chain that starts at a file that's staying can't be made at all.
part ordering_proof

// A file's path now and its earlier one. Either is none if it doesn't exist at that time.
// `is_taken` says whether any file is at `to` now.
pub data Move { from: Text?, to: Text?, is_taken: Bool }

// The positions of the moves that these groups make.
pub spec fn made_by(groups: [List<Size>]) -> [Size] { groups.flat_map(group => group) }

// Whether one of the moves that are made takes a file away from this path.
pub spec fn is_vacated(moves: [Move], made: [Size], path: Text) -> Bool {
  any at in made { moves.get(at)?.from == path }
}

// Each group is the positions of moves that have to be saved together. Making the groups in order
// never puts two files at one path. The moves that are in none of them are blocked.
//
// If several files want one path, it goes to the one that's already there, or to one that's in a
// cycle with that, since the path would never come free for another. Or else it goes to the last in
// `moves`.
pub fn in_groups(moves: [Move]) -> List<List<Size>> {
  spec made = made_by(result)
  claim every at in made { at < moves.size }

  // A path is given to one file at most.
  claim every at in made {
    every other in made {
      at == other or moves[at].to is none or moves[at].to != moves[other].to
    }
  }

  // And only if it's free, or its file is leaving.
  claim every at in made {
    if moves[at].to is some(path) and moves[at].is_taken { is_vacated(moves, made, path) }
  }

  // A move is only blocked if another gets its path, or another file is there and isn't leaving.
  claim every at, move in moves {
    if not made.has(at) {
      move.to is some(path)
        and (any other in made { moves[other].to == path }
          or (move.from != path
            and any it in moves { it.to == path and it.is_taken }
            and not is_vacated(moves, made, path)))
    }
  }

  arriving = arrivals(moves)
  var groups = List<List<Size>>(), is_seen = List.filled(moves.size, false)
  for at, move in moves {
    // This is the heart of the proof, and each run of steps keeps it true.
    invariant is_seen.size == moves.size and is_sound(moves, arriving, made_by(groups))
    invariant every it in 0..moves.size { is_seen[it] == made_by(groups).has(it) }
    invariant every it in 0..at { made_by(groups).has(it) or has_to_wait(moves, arriving, it) }

    can_go_first = match move.to {
      none => true
      some(path) => arriving.get(path) == at and (move.from == move.to or not move.is_taken)
    }

    if not can_go_first { continue }
    steps = follow(moves, arriving, at, edit is_seen)
    spec earlier = made_by(groups)
    proof stays_sound(moves, arriving, earlier, steps)
    for done, step in steps {
      invariant made_by(groups) == earlier + steps[..done]

      groups.push([step])
    }
  }

  for at, move in moves {
    invariant is_seen.size == moves.size and is_sound(moves, arriving, made_by(groups))

    if move.to is not some(path) or arriving.get(path) != at { continue }
    steps = follow(moves, arriving, at, edit is_seen)
    if steps.last() is some(last) and moves[last].from == move.to {
      proof stays_sound(moves, arriving, made_by(groups), steps)
      groups.push(steps)
    }
  }

  groups
}

// Returns the position of the move that gets each path, if any does.
fn arrivals(moves: [Move]) -> Map<Text, Size> {
  claim is_allotted(moves, result)

  // A file that's already at its path keeps it.
  claim every move in moves {
    if move.to is some(path) and move.from == path {
      result.get(path) is some(at) and moves[at].from == path
    }
  }

  var arriving = Map<Text, Size>()
  for at, move in moves {
    invariant is_allotted(moves[..at], arriving)

    if move.to is some(path) { arriving[path] = at }
  }

  for at in in_cycles(moves) {
    if moves[at].to is some(path) { arriving[path] = at }
  }

  for at, move in moves {
    invariant every it in moves[..at] {
      if it.to is some(path) and it.from == path {
        arriving.get(path) is some(kept) and moves[kept].from == path
      }
    }

    if move.to is some(path) and move.from == move.to { arriving[path] = at }
  }

  arriving
}

// Returns the positions of the moves that wait for each other's paths in a cycle of two or more.
fn in_cycles(moves: [Move]) -> List<Size> {
  var leaving = Map<Text, Size>()
  for at, move in moves {
    if move.from is some(path) and move.from != move.to { leaving[path] = at }
  }

  var found = List<Size>(), is_seen = List.filled(moves.size, false)
  for start in 0..moves.size {
    var trail = List<Size>(), awaited: Size? = start
    while awaited is some(at) and not is_seen[at] {
      is_seen[at] = true
      trail.push(at)
      awaited = if moves[at].to is some(path) { leaving.get(path) } else { none }
    }

    if awaited is some(at) and trail.find(at) is some(first) { found.extend(trail[first..]) }
  }

  found
}

// Returns `first`, then the move into the path that it leaves, and so on, as far as any that has
// been seen.
fn follow(
  moves: [Move],
  arriving: Map<Text, Size>,
  first: Size,
  edit is_seen: List<Bool>,
) -> List<Size> {
  proved require is_allotted(moves, arriving) and first < moves.size and is_seen.size == moves.size
  claim is_seen.size == moves.size and is_seen[first]
  claim every it in 0..moves.size { is_seen[it] == ((old is_seen)[it] or result.has(it)) }
  claim result.is_empty() or result[0] == first
  claim is_linked(moves, arriving, result)
  claim if result.last() is some(last) and next(moves, arriving, last) is some(then) {
    is_seen[then]
  }

  var steps = List<Size>(), at = first
  while not is_seen[at] {
    is_seen[at] = true
    steps.push(at)
    vacated = moves[at].from else break
    at = arriving.get(vacated) else break
  }

  steps
}
