const origin: Point3 = [0.0, 0.0, 0.0]
const unit_x: Point3 = [1.0, 0.0, 0.0]
const unit_y: Point3 = [0.0, 1.0, 0.0]
const unit_z: Point3 = [0.0, 0.0, 1.0]

test "left is positive" {
  expect side_of_line([0, 0], [2, 0], [1, 1]).sign == 1
  expect side_of_line([0, 0], [2, 0], [1, -1]).sign == -1
  expect side_of_line([0, 0], [2, 0], [7, -0.0]).sign == 0
}

test "above is positive" {
  expect side_of_plane(origin, unit_x, unit_y, [5, 5, 1]).sign == 1
  expect side_of_plane(origin, unit_x, unit_y, [5, 5, -1]).sign == -1
  expect side_of_plane(origin, unit_x, unit_y, [5, 5, 0]).sign == 0
}

test "inside a counterclockwise circle is positive" {
  expect in_circle([5, 0], [0, 5], [-5, 0], [3, -3]).sign == 1
  expect in_circle([5, 0], [0, 5], [-5, 0], [3, -5]).sign == -1
  expect in_circle([5, 0], [0, 5], [-5, 0], [3, -4]).sign == 0
  expect in_circle([0, 5], [5, 0], [-5, 0], [3, -3]).sign == -1
}

test "inside a sphere whose fourth point is above the others is positive" {
  expect in_sphere(origin, unit_x, unit_y, unit_z, [0.5, 0.5, 0.5]).sign == 1
  expect in_sphere(origin, unit_x, unit_y, unit_z, [1, 1, 2]).sign == -1
  expect in_sphere(origin, unit_x, unit_y, unit_z, [1, 1, 1]).sign == 0
  expect in_sphere(origin, unit_y, unit_x, unit_z, [0.5, 0.5, 0.5]).sign == -1
}

// Ordinary arithmetic gets about half of this neighborhood wrong (Kettner and others, "Classroom
// examples of robustness problems in geometric computations").
test "the floats around a diagonal are on the side that their coordinates say" {
  for i in 0..32 {
    for j in 0..32 {
      point = [0.5 + F64(i).ldexp(-53), 0.5 + F64(j).ldexp(-53)]
      expect side_of_line(point, [12, 12], [24, 24]).sign == (j - i).sign()
    }
  }
}

test "the largest and smallest floats can be in one call" {
  (huge, tiny) = (F64.max_value(), F64.from_bits(1))
  expect side_of_line([-huge, -huge], [huge, huge], [0, tiny]).sign == 1
  expect side_of_line([-huge, -huge], [huge, huge], [tiny, tiny]).sign == 0
  expect side_of_plane([-huge, 0, 0], [huge, 0, 0], [0, tiny, 0], [0, 0, -tiny]).sign == -1
  expect in_circle([huge, 0], [0, huge], [-huge, 0], [tiny, -huge]).sign == -1
  (a, b, c, d) = ([huge, 0, 0], [0, huge, 0], [-huge, 0, 0], [0, 0, huge])
  expect in_sphere(a, b, c, d, [0, 0, -huge]).sign == 0
  expect in_sphere(a, b, c, d, [tiny, 0, -huge]).sign == -1
}

test "a refusal names the first point that isn't finite" {
  expect side_of_line([0, 0], [F64.nan(), 0], [0, F64.infinity()]) fails NotFinite { position: 1 }
  expect "{NotFinite { position: 1 }}"
    == "the point at position 1 has a coordinate, a weight or a radius that isn't finite"
}

test "ordinary arithmetic settles a clear case" {
  expect side_of_line([0, 0], [2, 0], [1, 1]).stage == :plain
  expect side_of_plane(origin, unit_x, unit_y, [5, 5, -1]).stage == :plain
  expect in_circle([5, 0], [0, 5], [-5, 0], [3, -3]).stage == :plain
  expect in_sphere(origin, unit_x, unit_y, unit_z, [1, 1, 2]).stage == :plain
}

test "a second float settles a near tie" {
  (over, under) = (F64(1.0).nextafter(2.0), F64(1.0).nextafter(0.0))
  (positive, negative) =
    (Answer { sign: 1, stage: :compensated }, Answer { sign: -1, stage: :compensated })
  expect side_of_line([0.1, 0.1], [0.7, 0.7], [1, over]) == positive
  expect side_of_plane(unit_x, unit_y, unit_z, [1, -1, under]) == negative
  expect in_circle([0, 0], [1, 0], [1, 1], [0, over]) == negative
  expect in_sphere(origin, unit_x, unit_y, unit_z, [1, 1, under]) == positive
}

test "the stage can depend on the order of the arguments" {
  expect side_of_line([0, 0], [1, 0], [1e15, 1e15]) == Answer { sign: 1, stage: :plain }
  expect side_of_line([1e15, 1e15], [0, 0], [1, 0]) == Answer { sign: 1, stage: :compensated }
}

test "a tie needs no expansions if no rounding affects it" {
  tie = Answer { sign: 0, stage: :compensated }
  expect side_of_line([0.1, 0.3], [0.7, 0.3], [1e9, 0.3]) == tie
  expect side_of_plane(unit_x, unit_y, unit_z, [1, -1, 1]) == tie
  expect in_circle([5, 0], [0, 5], [-5, 0], [3, -4]) == tie
  expect in_sphere(origin, unit_x, unit_y, unit_z, [1, 1, 1]) == tie
}

test "expansions settle a difference that's too slight for two floats" {
  expect side_of_line([0.1, 0.1], [0.7, 0.7], [0, 1e-50]) == Answer { sign: 1, stage: :expansion }
  expect in_circle([1, 0], [0, 1], [-1, 0], [1e-30, -1]) == Answer { sign: -1, stage: :expansion }
}

test "expansions settle a tie that ordinary arithmetic would round" {
  tie = Answer { sign: 0, stage: :expansion }
  expect side_of_line([0.1, 0.1], [0.7, 0.7], [1e9, 1e9]) == tie
  expect side_of_plane([0.1, 0.1, 0.3], [0.7, 0.7, 0.9], [1e9, 1e9, 0.1], [3, 3, 3]) == tie
  expect in_circle([0.1, 0.2], [0.7, 0.2], [0.7, 0.9], [0.1, 0.9]) == tie
  expect in_sphere([0.1, 0.2, 0], [0.7, 0.2, 0], [0.7, 0.9, 0], [0.1, 0.2, 0.3], [0.1, 0.9, 0.3])
    == tie
}

test "big integers settle what's too small or too large for expansions" {
  expect side_of_line([0, 0], [1e-200, 0], [0, 1e-200]) == Answer { sign: 1, stage: :big_integer }
  expect side_of_line([0, 0], [0, 1e200], [1e200, 0]) == Answer { sign: -1, stage: :big_integer }
}

test "in a tie, the point with the lowest number is moved along x first" {
  (a, b, c) = ([0.0, 0.0], [0.0, 1.0], [0.0, 2.0])
  expect side_of_line(a, b, c, numbers: [8, 9, 7]) == Answer { sign: -1, stage: :tie_break }
  expect side_of_line(a, b, c, numbers: [8, 7, 9]) == Answer { sign: 1, stage: :tie_break }
  expect side_of_plane(origin, unit_y, unit_z, [0, 1, 1], numbers: [1, 2, 3, 0]).sign == 1
}

test "a tie is broken even if every point is at one place" {
  (p, s) = ([1.0, 2.0], [1.0, 2.0, 3.0])
  expect side_of_line(p, p, p, [0, 1, 2]) == Answer { sign: -1, stage: :tie_break }
  expect side_of_plane(s, s, s, s, [0, 1, 2, 3]) == Answer { sign: 1, stage: :tie_break }
  expect in_circle(p, p, p, p, [0, 1, 2, 3]) == Answer { sign: -1, stage: :tie_break }
  expect in_sphere(s, s, s, s, s, [0, 1, 2, 3, 4]) == Answer { sign: 1, stage: :tie_break }
  expect in_sphere(s, s, s, s, s) == Answer { sign: 0, stage: :compensated }
}

test "a repeated number leaves a tie as it is, and any other sign too" {
  expect side_of_line([0, 0], [1, 1], [0, 0], numbers: [4, 5, 4]).sign == 0
  expect side_of_line([0, 0], [1, 1], [0, 1], numbers: [4, 5, 4]).sign == 1
}

test "in a tie, the point with the lowest number is outside the circle through the others" {
  (a, b, c, d) = ([0.0, 0.0], [1.0, 0.0], [1.0, 1.0], [0.0, 1.0])
  expect in_circle(a, b, c, d, numbers: [1, 2, 3, 0]) == Answer { sign: -1, stage: :tie_break }
  expect in_circle(a, b, c, d, numbers: [0, 1, 2, 3]) == Answer { sign: 1, stage: :tie_break }
  expect in_sphere(origin, unit_x, unit_y, unit_z, [1, 1, 1], numbers: [1, 2, 3, 4, 0]).sign == -1
}

// The line tests of a, b, c, and of d with each edge. They're all 1 if d is inside the triangle.
fn turns(a: Point2, b: Point2, c: Point2, d: Point2, numbers: [Int; 4]) -> [Int; 4] {
  (i, j, k, m) = (numbers[0], numbers[1], numbers[2], numbers[3])
  [
    side_of_line(a, b, c, [i, j, k]).sign,
    side_of_line(a, b, d, [i, j, m]).sign,
    side_of_line(b, c, d, [j, k, m]).sign,
    side_of_line(c, a, d, [k, i, m]).sign,
  ]
}

test "a point on an edge that's put inside the triangle is inside its circle" {
  (a, b, c, d) = ([0.0, 0.0], [4.0, -1.0], [4.0, 1.0], [2.0, -0.5])
  expect turns(a, b, c, d, [1, 2, 3, 0]) == [1, 1, 1, 1]
  expect in_circle(a, b, c, d, numbers: [1, 2, 3, 0]).sign == 1
}

// This is the limit that README.md gives.
test "a corner's lower-numbered copy is outside the circle, even from inside the triangle" {
  (a, b, c) = ([0.0, 0.0], [4.0, -1.0], [4.0, 1.0])
  expect turns(a, b, c, a, [1, 2, 3, 0]) == [1, 1, 1, 1]
  expect in_circle(a, b, c, a, numbers: [1, 2, 3, 0]) == Answer { sign: -1, stage: :tie_break }
}

test "a corner's higher-numbered copy is inside the circle" {
  (a, b, c) = ([0.0, 0.0], [4.0, -1.0], [4.0, 1.0])
  expect in_circle(a, b, c, a, numbers: [0, 1, 2, 3]) == Answer { sign: 1, stage: :tie_break }
}

test "a corner's lower-numbered copy is outside the sphere, even from inside the tetrahedron" {
  (a, b, c, d) = (origin, [4.0, -1.0, -1.0], [4.0, 1.0, -1.0], [4.0, 0.0, 1.0])
  e = a
  expect side_of_plane(a, b, c, d, numbers: [1, 2, 3, 4]).sign == 1
  expect side_of_plane(e, b, c, d, numbers: [0, 2, 3, 4]).sign == 1
  expect side_of_plane(a, e, c, d, numbers: [1, 0, 3, 4]).sign == 1
  expect side_of_plane(a, b, e, d, numbers: [1, 2, 0, 4]).sign == 1
  expect side_of_plane(a, b, c, e, numbers: [1, 2, 3, 0]).sign == 1
  expect in_sphere(a, b, c, d, e, numbers: [1, 2, 3, 4, 0])
    == Answer { sign: -1, stage: :tie_break }
}

// No circle goes through three points on a line, so the shifts decide, and not the rule for copies.
test "a lower-numbered copy of a flat triangle's corner can count as inside its circle" {
  (a, b, c) = ([0.0, 0.0], [1.0, 0.0], [2.0, 0.0])
  expect side_of_line(a, b, c, numbers: [1, 2, 3]) == Answer { sign: 1, stage: :tie_break }
  expect in_circle(a, b, c, a, numbers: [1, 2, 3, 0]) == Answer { sign: 1, stage: :tie_break }
}
