#!/bin/sh
# Adds the package to a new program that calls all ten functions, and proves that program. It has to
# find the package's proofs for itself, which takes a minute or more. Run it from the project's top.
set -e
package=$PWD
folder=$(mktemp -d)
trap 'rm -r "$folder"' EXIT
stet new "$folder/user" tool empty
cd "$folder/user"
stet add "$package" geometry/predicates
cat > src/main.stet <<'END'
import geometry/predicates { Point2, Point3 }

// The claim makes this program's proof rest on the package's.
fn signs(p: [Point2; 4], s: [Point3; 5], k: [Int; 5], w: [F64; 5]) -> [Int; 10] {
  claim never panics except ["deep recursion"]

  (k2, k3, k4) = ([k[0], k[1]], [k[0], k[1], k[2]], [k[0], k[1], k[2], k[3]])
  (w2, w4) = ([w[0], w[1]], [w[0], w[1], w[2], w[3]])
  [
    predicates.side_of_line(p[0], p[1], p[2], k3).sign,
    predicates.side_of_plane(s[0], s[1], s[2], s[3], k4).sign,
    predicates.in_circle(p[0], p[1], p[2], p[3], k4, w4).sign,
    predicates.in_sphere(s[0], s[1], s[2], s[3], s[4], k, w).sign,
    predicates.nearer_in_plane(p[0], p[1], p[2], k2, w2).sign,
    predicates.nearer_in_space(s[0], s[1], s[2], k2, w2).sign,
    predicates.in_circle_with_radii(p[0], p[1], p[2], p[3], w4, k4).sign,
    predicates.in_sphere_with_radii(s[0], s[1], s[2], s[3], s[4], w, k).sign,
    predicates.nearer_in_plane_with_radii(p[0], p[1], p[2], w2, k2).sign,
    predicates.nearer_in_space_with_radii(s[0], s[1], s[2], w2, k2).sign,
  ]
}

fn main() {
  Console.print("{signs([[1, 2]; 4], [[1, 2, 3]; 5], [0, 1, 2, 3, 4], [0.0; 5])}")
}
END
stet prove
stet build
test "$(tmp/main)" = "[-1, 1, -1, 1, -1, -1, -1, 1, -1, -1]"
