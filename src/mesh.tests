import ./cuts { Cut }
import ./plane { Setting }
import ./samples { Row, at, cut_at, grid, mesh_of, small_log }

fn Mesh.joins(self, a: Setting, b: Setting) -> Bool {
  @edges.any(
    ((from, to)) => (from.setting, to.setting) == (a, b) or (to.setting, from.setting) == (a, b)
  )
}

// Triangles that all turn the same way cover the hull exactly once if each directed side appears
// once, and those with no triangle beyond them have no test beyond them either.
fn expect_delaunay(mesh: Mesh) {
  settings = mesh.tests.map(test => test.setting)
  var sides = Set<(Setting, Setting)>()
  for triangle in mesh.triangles {
    (a, b, c) = (triangle[0].setting, triangle[1].setting, triangle[2].setting)
    expect turn(a, b, c) > 0
    expect settings.all(other => mesh.bounds.scale().circle_side(a, b, c, other) <= 0)
    sides.extend([(a, b), (b, c), (c, a)])
  }

  expect sides.size == 3 * mesh.triangles.size
  for (a, b) in sides {
    expect mesh.joins(a, b)
    expect sides.has((b, a)) or settings.all(other => turn(a, b, other) >= 0)
  }

  // By Euler's formula, this holds only if no test is left out and there's no hole.
  expect settings.size - mesh.edges.size + mesh.triangles.size == 1
  expect mesh.triangles.is_empty()
    == settings.all(other => turn(settings[0], settings[settings.size - 1], other) == 0)
}

test "crowded tests are triangulated" (first: Row, rest: List<Row>) {
  expect_delaunay(mesh_of(small_log([first] + rest)))
}

test "tests anywhere in range are triangulated" (first: Cut, rest: List<Cut>) {
  expect_delaunay(mesh_of([first] + rest))
}

test "the largest numbers don't overflow" {
  expect_delaunay(mesh_of(grid(["cr", "nc"], spacing: 1_000_000)))
  expect_delaunay(mesh_of(grid(["c.c", ".u.", "cnc"], spacing: 500_000)))
}

test "the shorter diagonal is the one that looks shorter on the plot" {
  // In raw units the upright diagonal is by far the shorter. The far test stretches the speed axis.
  log = [(0, 5), (1000, 0), (1000, 10), (2000, 5), (9000, 5)].map(
    ((speed, power)) => cut_at(speed, power, :clean)
  )
  expect mesh_of(log).joins(at(0, 5), at(2000, 5))
}

test "a cell's lone failure is cut off, whichever corner it's in" {
  expect mesh_of(grid(each(["rc", "cc"], ["cc", "cr"]))).joins(at(0, 0), at(10, 10))
  expect mesh_of(grid(each(["cr", "cc"], ["cc", "rc"]))).joins(at(0, 10), at(10, 0))
}

test "two failures across a cell are joined" {
  expect mesh_of(grid(["cr", "nc"])).joins(at(0, 0), at(10, 10))
  expect mesh_of(grid(["rc", "cn"])).joins(at(0, 10), at(10, 0))
}

test "in a cell of failures, the two that are alike are joined" {
  expect mesh_of(grid(["nr", "ru"])).joins(at(0, 0), at(10, 10))
  expect mesh_of(grid(["rn", "ur"])).joins(at(0, 10), at(10, 0))
}

test "tests on a line have edges and no triangles" {
  mesh = mesh_of(grid(["ccr"]))
  expect mesh.triangles.is_empty()
  expect mesh.joins(at(0, 0), at(10, 0)) and mesh.joins(at(10, 0), at(20, 0))
}

test "a circle has an inside, an edge and an outside" {
  scale = Scale { speed: 10, power: 10 }
  signs = [at(1, 1), at(4, 4), at(5, 5)].map(
    d => scale.circle_side(at(0, 0), at(4, 0), at(0, 4), d).sign()
  )
  expect signs == [1, 0, -1]
}
