#!/bin/sh
# Adds the package to an empty project, and proves and runs README.md's example there.
#
# An importer has to prove each `proved require` that its calls reach, and all the lemmas behind it.
# So the package states such conditions as `claim if …`, and this fails if that's forgotten.
set -eu

package=$(pwd)
project=$(mktemp -d)
trap 'rm -rf "$project"' EXIT
cd "$project"

stet new . tool empty
stet add "$package" local/witness
sed -n '/^```stet$/,/^```$/p' "$package/README.md" | grep -v '^```' > src/main.stet

stet prove
test "$(stet run src/main.stet)" = "endless, with a period of 3 steps"
