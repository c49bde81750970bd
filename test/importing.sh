#!/bin/sh
# Adds the package to a new program, and runs each of README.md's examples there. The compiler has
# rules for an imported package that it doesn't apply in the package's own folder.
set -e
package=$PWD
folder=$(mktemp -d)
trap 'rm -r "$folder"' EXIT
stet new "$folder/user" tool empty
cd "$folder/user"
stet add "$package" geometry/predicates

# An example has to print what the comments after its prints say.
count=$(grep -c '^```stet' "$package/README.md")
for wanted in $(seq "$count"); do
  awk -v wanted="$wanted" '
    /^```/ { is_inside = /stet/ && ++seen == wanted; next }
    is_inside
  ' "$package/README.md" > src/main.stet
  stet build
  tmp/main > tmp/printed.txt
  sed -n 's|.*Console.print.*  // ||p' src/main.stet | diff - tmp/printed.txt
done
