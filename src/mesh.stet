// Triangulates the tested area, which is the convex hull of the tests.
import ./plane { Rect, Scale, turn }
import ./survey { Test }

// The corners run counterclockwise.
pub type Triangle = [Test; 3]

// If the tests all lie on one line there are no triangles, and the edges join them in order.
pub data Mesh {
  tests: List<Test>,
  bounds: Rect,
  triangles: List<Triangle>,
  edges: List<(Test, Test)>,
}

// Returns the Delaunay triangulation, which joins each test to its nearest neighbors. The tests
// have to be distinct and sorted, as `survey.merge` leaves them.
pub fn triangulate(tests: [Test]) -> Mesh {
  require tests.size > 0
  claim result.tests == tests
  claim every corners in result.triangles {
    every test in corners { tests.has(test) }
  }

  claim result.bounds == Rect.around(tests.map(test => test.setting))

  bounds = Rect.around(tests.map(test => test.setting))
  var draft = sweep(tests)
  draft.improve(tests, bounds.scale())

  var triangles = List<Triangle>(), edges = List<(Test, Test)>()
  for (a, b), c in draft.apexes {
    if a < b and a < c { triangles.push([tests[a], tests[b], tests[c]]) }
    if a < b or not draft.apexes.has((b, a)) { edges.push((tests[a], tests[b])) }
  }

  if triangles.is_empty() {
    for i in 1..tests.size { edges.push((tests[i - 1], tests[i])) }
  }

  Mesh { tests, bounds, triangles, edges }
}

// For each directed edge, the third corner of the triangle on its left. All are indexes of tests.
type Draft { apexes: Map<(Int, Int), Int> = Map() }

fn Draft.add(edit self, a: Int, b: Int, c: Int) {
  @apexes[(a, b)] = c
  @apexes[(b, c)] = a
  @apexes[(c, a)] = b
}

// Makes a first triangulation from left to right, by joining each test to the edges that it can see
// on the lower and upper sides of the hull so far.
fn sweep(tests: [Test]) -> Draft {
  var draft = Draft {}, lower = List<Int>(), upper = List<Int>()
  for next, test in tests {
    while lower is [.., a, b] and turn(tests[a].setting, tests[b].setting, test.setting) < 0 {
      draft.add(b, a, next)
      lower.pop()
    }

    while upper is [.., a, b] and turn(tests[a].setting, tests[b].setting, test.setting) > 0 {
      draft.add(a, b, next)
      upper.pop()
    }

    lower.push(next)
    upper.push(next)
  }

  draft
}

// Flips the diagonals of pairs of triangles until none is better the other way (Lawson's method).
fn Draft.improve(edit self, tests: [Test], scale: Scale) {
  var unchecked = @apexes.keys()
  while unchecked.pop() is some((a, b)) {
    c = @apexes.get((a, b)) else continue
    d = @apexes.get((b, a)) else continue
    if not should_flip(scale, tests[a], tests[b], tests[c], tests[d]) { continue }

    @apexes.swap_remove((a, b))
    @apexes.swap_remove((b, a))
    @add(a, d, c)
    @add(d, b, c)
    unchecked.extend([(a, d), (d, b), (b, c), (c, a)])
  }
}

// Whether c to d is a better diagonal than a to b. In a grid of tests every cell is a tie, which
// goes to the diagonal that joins like outcomes. Otherwise a boundary that leans one way would come
// out smooth, and its mirror image jagged.
fn should_flip(scale: Scale, a: Test, b: Test, c: Test, d: Test) -> Bool {
  side = scale.circle_side(a.setting, b.setting, c.setting, d.setting)
  side > 0 or (side == 0 and affinity(c, d) > affinity(a, b))
}

// Two failures outrank two clean tests, so that a tie never runs a clean strip between them.
fn affinity(a: Test, b: Test) -> Int {
  if a.is_clean() != b.is_clean() { return 0 }
  if a.is_clean() { return 1 }
  if a.outcome == b.outcome { 3 } else { 2 }
}
