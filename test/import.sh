#!/bin/sh
# Adds the package to a new project, as a user would, and tries the README's example there.
#
# The `must` lines in totals.stet make that project prove the package's claims again, without
# proofs/found/, and a proof that passes here can still fail there.
set -eu

package=$PWD
work=$(mktemp -d)
trap 'rm -rf "$work"' EXIT

# Prints the README's block of code in this language.
readme_block() { sed -n "/^\`\`\`$1\$/,/^\`\`\`\$/p" "$package/README.md" | sed '1d;$d'; }

cd "$work"
stet new user tool empty
cd user
stet add "$package" local/totals
{
  echo "must only panic explicitly"
  echo "must terminate"
  readme_block stet
} > src/main.stet

stet prove --thorough
stet prove deps
stet run src/main.stet > ../printed
readme_block text | diff - ../printed
