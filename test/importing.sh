#!/bin/sh
# Adds the package to a new program, and runs a call there. The compiler has rules for an imported
# package that it doesn't apply in the package's own folder.
set -e
package=$PWD
folder=$(mktemp -d)
trap 'rm -r "$folder"' EXIT
stet new "$folder/user" tool empty
cd "$folder/user"
stet add "$package" geometry/predicates
cat > src/main.stet <<'END'
import geometry/predicates { in_circle_with_radii }

fn main() {
  answer = in_circle_with_radii([0, 0], [4, 0], [0, 4], [1, 1], radii: [2.5, 2.5, 2.5, 0.25])
  Console.print("{answer.sign} {answer.stage.name}")
}
END
stet build
test "$(tmp/main)" = "-1 plain"
