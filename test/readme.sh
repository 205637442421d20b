#!/bin/sh
# Runs the example in README.md, and checks that it prints what README.md says.
set -eu

block() { sed -n "/^\`\`\`$1\$/,/^\`\`\`\$/p" README.md | sed '1d;$d'; }

mkdir -p tmp
block stet | sed 's|records/linkage|linkage|' > tmp/readme.stet
printed=$(stet run tmp/readme.stet)
[ -n "$printed" ] && [ "$printed" = "$(block text)" ] && exit 0

echo "README.md's example printed this instead:" >&2
echo "$printed" >&2
exit 1
