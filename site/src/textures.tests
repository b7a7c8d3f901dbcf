const field = 1_000_000

// The patch in the middle of a coin that's the same all over.
fn patch_of(cell: Cell, face: Face) -> Patch {
  Patch.of(patch_at(List.filled(grid.cell_count, cell), 96, 96, face, field))
}

fn microns(length: F32) -> Int { (length * 1000).round().to_int_clamped() }

test "each face is drawn with its own rise and gap, and is only marked where that gap shows" {
  // The reverse is a quarter of the depth, so it has a quarter of the shortage.
  (risen, face, rise, gap, is_marked) = each(
    (200_000, Face.obverse, 150, 150, true),
    (200_000, Face.reverse, 50, 50, true),
    (360_000, Face.obverse, 270, 30, true),
    (360_000, Face.reverse, 90, 10, false),
    (400_000, Face.obverse, 300, 0, false),
    (900_000, Face.reverse, 100, 0, false),
  )

  patch = patch_of(Cell { metal: field + risen, obverse: 300_000, reverse: 100_000 }, face)
  expect (microns(patch.rise), microns(patch.gap)) == (rise, gap)
  expect patch.mark == if is_marked { 1 } else { 0 }
}

test "a mark begins at a depth of 0.03 mm and a gap of 0.02 mm" {
  (depth, gap, is_marked) =
    each((30_000, 20_000, true), (30_000, 19_999, false), (29_999, 20_000, false))
  patch = patch_of(Cell { metal: field + depth - gap, obverse: depth }, :obverse)
  expect patch.mark == if is_marked { 1 } else { 0 }
}
