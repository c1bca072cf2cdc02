#!/bin/sh
# Releases drivers as their authors would, each in a new project that adds the package. Such a
# release proves the package's claims again, without proofs/found/, and may search differently.
set -e
package=$PWD
folder=$(mktemp -d)
trap 'rm -rf "$folder"' EXIT
export STET_CACHE="$folder/cache"

# Releases the program that's on standard input, and compares what it prints with $2.
release() (
  cd "$folder"
  stet new "$1" tool empty
  cd "$1"
  rm -rf src/* test
  cat > src/main.stet
  stet add "$package" local/subpixel
  stet release
  out/main > printed
  echo "$2" | diff - printed
)

# Prints the first example under a heading of README.md.
example() {
  sed -n "/^## $1\$/,/^\`\`\`\$/p" README.md | sed '1,/^```stet$/d; $d'
}

# Prints a program in tests/drivers/, with the imports that another project would have.
driver() {
  sed 's|^import subpixel|import local/subpixel|; s|^import \.\./\.\./|import local/subpixel/|' \
    "tests/drivers/$1.stet"
}

example Patches | release patches "line 0: 000000000000000000000000000000000000000000
line 1: 000000000000000000000000000000000000000000
line 0: 00000056a9ffa956000000
line 1: 56bfffff"

driver new_screen | release new_screen 21
driver every_call | release every_call "[0, 0, 137, 213, 255, 213, 137, 0, 0]"
