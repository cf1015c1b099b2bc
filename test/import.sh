#!/bin/sh
# Adds the package to a new project, as a user would, and tries the README's examples there.
#
# The `must` lines in totals.stet make that project prove the package's claims again, without
# proofs/found/, and a proof that passes here can still fail there.
set -eu

package=$PWD
work=$(mktemp -d)
trap 'rm -rf "$work"' EXIT

# Prints one of the README's blocks of code, given its language and its number among those.
readme_block() {
  awk -v fence="\`\`\`$1" -v wanted="$2" '
    $0 == "```" { inside = 0 }
    inside { print }
    $0 == fence { inside = (++count == wanted) }
  ' "$package/README.md"
}

cd "$work"
stet new user tool empty
cd user
stet add "$package" local/totals
for example in 1 2 3; do
  {
    echo "must only panic explicitly"
    echo "must terminate"
    readme_block stet $example
  } > src/main.stet

  stet prove --thorough
  stet run src/main.stet > ../printed
  readme_block text $example | diff - ../printed
done
