// The terms and the lemma that the proof of `in_groups` uses.
part of ordering

// Whether this gives each path that's wanted to one of the moves that want it.
spec fn is_allotted(moves: [Move], arriving: Map<Text, Size>) -> Bool {
  every path: Text {
    if arriving.get(path) is some(at) { at < moves.size and moves[at].to == path }
  }
    and every move in moves {
      if move.to is some(path) { arriving.has(path) }
    }
}

// The move into the path that this one leaves.
spec fn next(moves: [Move], arriving: Map<Text, Size>, at: Int) -> Size? {
  arriving.get(try moves.get(at)?.from)
}

spec fn is_linked(moves: [Move], arriving: Map<Text, Size>, steps: [Size]) -> Bool {
  every step in steps { step < moves.size }
    and every i in 1..steps.size { next(moves, arriving, steps[i - 1]) == steps[i] }
}

spec fn has_to_wait(
  moves: [Move],
  arriving: Map<Text, Size>,
  at: Int,
  is_taken: fn(Str) -> Bool,
) -> Bool {
  moves.get(at)?.to is some(path) and (arriving.get(path) != at or is_taken(path))
}

spec fn has_room(
  moves: [Move],
  arriving: Map<Text, Size>,
  made: [Size],
  at: Size,
  is_taken: fn(Str) -> Bool,
) -> Bool {
  at < moves.size
    and if moves[at].to is some(path) {
      arriving.get(path) == at and (not is_taken(path) or is_vacated(moves, made, path))
    }
}

// Whether each move that's made has room, and so is any that was waiting for it.
spec fn is_sound(
  moves: [Move],
  arriving: Map<Text, Size>,
  made: [Size],
  is_taken: fn(Str) -> Bool,
) -> Bool {
  every at in made {
    has_room(moves, arriving, made, at, is_taken)
      and if next(moves, arriving, at) is some(then) { made.has(then) }
  }
}

proof fn stays_sound(
  moves: [Move],
  arriving: Map<Text, Size>,
  made: [Size],
  steps: [Size],
  is_taken: fn(Str) -> Bool,
) {
  require is_allotted(moves, arriving) and is_sound(moves, arriving, made, is_taken)
  require is_linked(moves, arriving, steps)
  require if steps.first() is some(first) {
    has_room(moves, arriving, made + steps, first, is_taken)
  }

  require if steps.last() is some(last) and next(moves, arriving, last) is some(then) {
    (made + steps).has(then)
  }

  claim is_sound(moves, arriving, made + steps, is_taken)

  prove every at in made { has_room(moves, arriving, made + steps, at, is_taken) }
  prove every i in 1..steps.size {
    has_room(moves, arriving, made + steps, steps[i], is_taken)
  } by {
    prove (made + steps)[made.size + i - 1] == steps[i - 1]
  }

  prove every i in 0..steps.size {
    if next(moves, arriving, steps[i]) is some(then) { (made + steps).has(then) }
  } by {
    prove if i + 1 < steps.size { next(moves, arriving, steps[i]) == steps[i + 1] }
  }
}
