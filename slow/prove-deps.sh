#!/bin/sh
# Proves all of the package's claims in a project that imports it, which doesn't get proofs/found/.
# It takes over a minute, so the gate doesn't run it. Run it from the top after changing a proof.
set -eu

package=$PWD
work=$(mktemp -d)
trap 'rm -rf "$work"' EXIT

cd "$work"
stet new user tool empty
cd user
stet add "$package" local/totals
stet prove deps
