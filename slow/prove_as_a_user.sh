#!/bin/sh
# Adds the package to a new program, as the README says, and proves its claims there. A user gets
# none of proofs/found/, so this can fail when `stet prove --thorough` passes here. It takes some
# minutes, so run it by hand after a change to the code or the laws.
set -eu

package=$(cd "$(dirname "$0")/.." && pwd)
program=$(mktemp -d)
trap 'rm -rf "$program"' EXIT

cd "$program"
stet new . tool empty
stet add "$package" you/recall
stet prove deps --fresh
