#!/bin/sh
# Follows README.md in a new program, which is granted only what the README says.
set -eu

package=$PWD
program=$(mktemp -d)
trap 'rm -rf "$program"' EXIT
cd "$program"

stet new . tool empty
stet add "$package" studio/multiparent
grep '^  may use ' "$package/README.md" >> package.stet

# Runs the README's example with this number, which has to print the other arguments.
check_example() {
  awk -v wanted="$1" '/^```/ { is_in = /stet$/ && ++count == wanted; next } is_in' \
    "$package/README.md" > src/main.stet
  shift
  stet run > printed
  printf '%s\n' "$@" | diff - printed
}

check_example 1 "11 bytes" "that's a loop" "/finale"
check_example 2 "finale" "pilot" "2 blocks to copy" "left"
check_example 3 "that's a folder" "hop"
