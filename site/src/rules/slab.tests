fn has_overlap(slab: Slab, center: Vector, normal: Vector, depth: F64) -> Bool {
  overlap = slab.overlap(center, 10.0) else return false
  (overlap.normal - normal).length() < 1e-9 and overlap.depth.is_near(depth, 1e-9)
}

test "a circle is pushed out through the nearest face or corner" {
  box = block(:box, 100.0, 100.0, 50.0, 20.0)
  expect has_overlap(box, at(120.0, 93.0), at(0.0, -1.0), 3.0)
  expect has_overlap(box, at(158.0, 110.0), at(1.0, 0.0), 2.0)
  expect has_overlap(box, at(120.0, 124.0), at(0.0, 1.0), 6.0)
  expect has_overlap(box, at(97.0, 96.0), at(-0.6, -0.8), 5.0)
  expect has_overlap(box, at(120.0, 104.0), at(0.0, -1.0), 14.0)
  expect box.overlap(at(92.0, 92.0), 10.0) is none
}

test "a plank pushes square to its slope" {
  slope = plank(:banister, at(0.0, 0.0), at(80.0, 60.0))
  expect has_overlap(slope, at(43.0, 26.0), at(0.6, -0.8), 5.0)
  expect slope.overlap(at(70.0, 10.0), 10.0) is none
}
