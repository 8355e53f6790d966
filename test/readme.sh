#!/bin/sh
# Runs README.md's example in a new project, as a user would, and compares what it prints.
set -e
package=$PWD
block() { sed -n "/^\`\`\`$1\$/,/^\`\`\`\$/p" "$package/README.md" | sed '1d;$d'; }

folder=$(mktemp -d)
trap 'rm -rf "$folder"' EXIT
cd "$folder"
stet new capsules tool empty
cd capsules
stet add "$package" lab/rankcode
block stet > src/main.stet
stet run src/main.stet > ../printed
cat ../printed
block text | diff - ../printed
