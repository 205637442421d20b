#!/bin/sh
# Runs the examples in README.md, and checks that they print what README.md says.
set -eu

# Prints the block of this language that has this number.
block() {
  awk -v fence="\`\`\`$1" -v wanted="$2" '
    $0 == "```" { inside = 0 }
    inside { print }
    $0 == fence { inside = (++seen == wanted) }' README.md
}

mkdir -p tmp
for number in 1 2 3; do
  block stet $number | sed 's|records/linkage|linkage|' > tmp/readme.stet
  printed=$(stet run tmp/readme.stet)
  [ -n "$printed" ] && [ "$printed" = "$(block text $number)" ] && continue

  echo "README.md's example $number printed this instead:" >&2
  echo "$printed" >&2
  exit 1
done
