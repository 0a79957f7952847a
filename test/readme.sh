#!/bin/sh
# Follows README.md in a new program, which is granted only what the README says.
set -eu

package=$PWD
program=$(mktemp -d)
trap 'rm -rf "$program"' EXIT
cd "$program"

stet new . tool empty
stet add "$package" studio/multiparent
grep '^  may use ' "$package/README.md" >> package.stet
sed -n '/^```stet$/,/^```$/p' "$package/README.md" | grep -v '^```' > src/main.stet

stet run > printed
printf '%s\n' "11 bytes" "that's a loop" "/finale" | diff - printed
