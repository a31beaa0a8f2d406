#!/bin/sh
# Follows the README's "Try it" in an empty folder, and checks that it prints what the README says.
set -eu

package=$(cd "$(dirname "$0")/.." && pwd)
folder=$(mktemp -d)
trap 'rm -rf "$folder"' EXIT

# Prints the README's block of code in this language.
block() { sed -n "/^\`\`\`$1\$/,/^\`\`\`\$/p" "$package/README.md" | sed '1d;$d'; }

cd "$folder"
ln -s "$package" recall
eval "$(block sh)"
block stet > src/main.stet
stet run > printed.txt
block text | diff - printed.txt
