// The terms and the lemma that the proof of `in_groups` uses.
part of ordering

// Whether this gives each path that's wanted to one of the moves that want it.
spec fn is_allotted(moves: [Move], arriving: Map<Text, Size>) -> Bool {
  every path: Text {
    if arriving.get(path) is some(at) { at < moves.size and moves[at].to == path }
  }
    and every move in moves {
      if move.to is some(path) { arriving.has(path) }
    }
}

// The move into the path that this one leaves.
spec fn next(moves: [Move], arriving: Map<Text, Size>, at: Int) -> Size? {
  arriving.get(try moves.get(at)?.from)
}

spec fn is_linked(moves: [Move], arriving: Map<Text, Size>, steps: [Size]) -> Bool {
  every step in steps { step < moves.size }
    and every i in 1..steps.size { next(moves, arriving, steps[i - 1]) == steps[i] }
}

spec fn has_to_wait(moves: [Move], arriving: Map<Text, Size>, at: Int) -> Bool {
  moves.get(at)?.to is some(path)
    and (arriving.get(path) != at or (moves[at].is_taken and moves[at].from != path))
}

spec fn gets_its_path(moves: [Move], arriving: Map<Text, Size>, made: [Size], at: Size) -> Bool {
  at < moves.size
    and if moves[at].to is some(path) {
      arriving.get(path) == at and (not moves[at].is_taken or is_vacated(moves, made, path))
    }
}

// Whether each move that's made gets its path, and any that was waiting for it is made too.
spec fn is_sound(moves: [Move], arriving: Map<Text, Size>, made: [Size]) -> Bool {
  every at in made {
    gets_its_path(moves, arriving, made, at)
      and if next(moves, arriving, at) is some(then) { made.has(then) }
  }
}

proof fn stays_sound(moves: [Move], arriving: Map<Text, Size>, made: [Size], steps: [Size]) {
  require is_allotted(moves, arriving) and is_sound(moves, arriving, made)
  require is_linked(moves, arriving, steps)
  require if steps.first() is some(first) { gets_its_path(moves, arriving, made + steps, first) }

  require if steps.last() is some(last) and next(moves, arriving, last) is some(then) {
    (made + steps).has(then)
  }

  claim is_sound(moves, arriving, made + steps)
}
