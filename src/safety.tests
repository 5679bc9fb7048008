import ./samples { at, cut_at, grid, mesh_of }

fn passes(log: [Cut], low: Setting, high: Setting) -> Bool {
  is_safe(log, mesh_of(log).triangles, Rect { low, high })
}

test "a failed cut spoils a box, even on its edge or beside a clean one" {
  log = grid(["cc", "cc"])
  expect passes(log, at(0, 0), at(10, 10))
  expect passes(log + [cut_at(5, 9, :burned)], at(2, 2), at(8, 8))
  failed = each(at(5, 5), at(2, 5), at(8, 8))
  expect not passes(
    log + [Cut { setting: failed, outcome: :clean }, Cut { setting: failed, outcome: :burred }],
    at(2, 2),
    at(8, 8),
  )
}

test "a box has to stay in the hull, and not just the rectangle around it" {
  log = grid(["c.", "cc"])
  expect passes(log, at(0, 0), at(5, 5))
  expect not passes(log, at(0, 0), at(5, 6))
}

test "a triangle whose corners weren't all cut vouches for nothing" {
  hints = mesh_of(grid(["cc", "cc"])).triangles
  expect not is_safe(grid(["..", "cc"]), hints, Rect { low: at(1, 1), high: at(2, 2) })
}
