// "a>b" moves a file from a to b, ">b" brings back a deleted one, and "a>" removes one.
fn order(written: [Str], staying: [Str] = []) -> List<List<Size>> {
  moves = written.map(text => {
    (from, to) = text.cut('>')
    is_taken = to is some(path) and (staying.has(path) or written.any(it => it.cut('>').0 == path))
    Move {
      from: if from == "" { none } else { from },
      to: if to == "" { none } else { to },
      is_taken,
    }
  })

  in_groups(moves)
}

test "a file waits for the one in its place to leave" {
  expect order([">a", "a>b", "b>c"]) == [[2], [1], [0]]
  expect order([">a", "a>"]) == [[1], [0]]
}

test "files that have traded places go back together" {
  expect order(["a>b", "x>x", "b>c", "c>a"]) == [[1], [0, 3, 2]]
}

test "a file that stays blocks all that wait on it" {
  expect order([">a", "a>b", "b>c", "x>y"], staying: ["c"]) == [[3]]
}

test "a path goes to the file that's there, or else to the last that wants it" {
  expect order([">a", ">a"]) == [[1]]
  expect order(["a>a", ">a"]) == [[0]]
  expect order([">b", "b>a", ">a"]) == [[2]]
  expect order(["a>b", "b>a", ">a"]).is_empty()
}

test "no path ever has two files, and a move is only left out if its path is taken" {
  places: List<Text?> = [none, "a", "b", "c", "d"]
  froms = [each(0, 1), each(0, 2), each(0, 3)]
  tos = [each(0..5), each(0..5), each(0..5)]

  // The fourth file stays at d.
  var paths = froms.map(from => places[from]) + [some("d")]
  moves = List.filled_by(3, i => {
    to = places[tos[i]]
    Move { from: paths[i], to, is_taken: to is not none and paths.has(to) }
  })

  groups = in_groups(moves)
  for group in groups {
    for at in group { paths[at] = moves[at].to }
    expect paths.all(path => path is none or paths.count(other => other == path) == 1)
  }

  for at, move in moves {
    if paths[at] == move.to { continue }
    expect move.to is not none
    expect paths.has(move.to) or moves.count(other => other.to == move.to) > 1
  }
}
