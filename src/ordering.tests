// "a>b" moves a file from a to b, ">b" brings back a deleted one, and "a>" removes one.
fn order(written: [Str], staying: [Str] = []) -> List<List<Size>> {
  moves = written.map(text => {
    (from, to) = text.cut('>')
    is_taken = to is some(path) and (staying.has(path) or written.any(it => it.cut('>').0 == path))
    Move {
      from: if from == "" { none } else { from },
      to: if to == "" { none } else { to },
      is_taken,
    }
  })

  in_groups(moves)
}

test "a file waits for the one in its place to leave" {
  expect order([">a", "a>b", "b>c"]) == [[2], [1], [0]]
  expect order([">a", "a>"]) == [[1], [0]]
}

test "files that have traded places go back together" {
  expect order(["a>b", "x>x", "b>c", "c>a"]) == [[1], [0, 3, 2]]
}

test "a file that stays blocks all that wait on it" {
  expect order([">a", "a>b", "b>c", "x>y"], staying: ["c"]) == [[3]]
}

test "a path goes to the file that's there, or else to the last that wants it" {
  expect order([">a", ">a"]) == [[1]]
  expect order(["a>a", ">a"]) == [[0]]
  expect order([">b", "b>a", ">a"]) == [[2]]
}

test "a cycle keeps its paths from a file that wants one of them" {
  expect order(["a>b", "b>a", ">a"]) == [[0, 1]]
  expect order(["x>c", "a>b", "b>a", "c>a"]) == [[1, 2]]
}

test "no path ever has two files, and a move is only left out if its path is taken" {
  places: List<Text?> = [none, "a", "b", "c", "d"]
  froms = [each(0, 1), each(0, 2), each(0, 3)]
  tos = [each(0..5), each(0..5), each(0..5)]

  // The fourth file stays at d.
  var paths = froms.map(from => places[from]) + [some("d")]
  moves = List.filled_by(3, i => {
    to = places[tos[i]]
    Move { from: paths[i], to, is_taken: to is not none and paths.has(to) }
  })

  groups = in_groups(moves)
  for group in groups {
    for at in group { paths[at] = moves[at].to }
    expect paths.all(path => path is none or paths.count(other => other == path) == 1)
  }

  for at, move in moves {
    if paths[at] == move.to { continue }
    expect move.to is not none
    expect paths.has(move.to) or moves.count(other => other.to == move.to) > 1
  }
}

type Place = a | b | c | d | e

// A file that's being restored. One that's at an earlier one's path is taken to be deleted.
data Wish { from: Place?, to: Place? }

fn are_distinct(paths: [Text?]) -> Bool {
  paths.all(path => path is none or paths.count(other => other == path) == 1)
}

// This doesn't know who should get a contested path, only that refusing must never be needless.
test "no set of the moves that are left out could be made as well" (
  wishes: [Wish; 5],
  staying: Place?,
) {
  var paths = List<Text?>()
  for from in wishes.map(wish => wish.from) + [staying] {
    path: Text? = from.map(it => it.name)
    paths.push(if paths.has(path) { none } else { path })
  }

  moves = List.filled_by(wishes.size, at => {
    to: Text? = wishes[at].to.map(it => it.name)
    Move { from: paths[at], to, is_taken: to is not none and paths.has(to) }
  })

  for group in in_groups(moves) {
    for at in group { paths[at] = moves[at].to }
    expect are_distinct(paths)
  }

  for chosen in 1..(1 << moves.size) {
    var further = copy paths
    for at, move in moves {
      if (chosen >> at) & 1 == 1 { further[at] = move.to }
    }

    expect further == paths or not are_distinct(further)
  }
}
