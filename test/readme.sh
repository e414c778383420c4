#!/bin/sh
# Adds the package to a new program, and runs README.md's example there, as a user would. It has to
# print what README.md says.
set -eu
package=$PWD
program=$(mktemp -d)
trap 'rm -rf "$program"' EXIT

block() { sed -n "/^\`\`\`$1\$/,/^\`\`\`\$/p" "$package/README.md" | sed '1d;$d'; }

cd "$program"
cp "$package/package.stet" .
block stet > main.stet
block text > expected.txt
stet add "$package" stats/calibration
stet run main.stet > printed.txt
diff expected.txt printed.txt
