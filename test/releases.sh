#!/bin/sh
# Releases drivers as their authors would, each in a new project that adds the package. Such a
# release proves the package's claims again, without proofs/found/, and may search differently.
set -e
package=$PWD
folder=$(mktemp -d)
trap 'rm -rf "$folder"' EXIT
export STET_CACHE="$folder/cache"

# Goes into a new project that adds the package. Its program comes from standard input.
start_project() {
  cd "$folder"
  stet new "$1" tool empty
  cd "$1"
  cat > src/main.stet
  stet add "$package" local/subpixel
}

# Releases the program that's on standard input, and compares what it prints with $2.
release() (
  start_project "$1"
  stet release
  out/main > printed
  echo "$2" | diff - printed
)

# Prints the first block of the kind $2 under the heading $1 of README.md.
readme_block() {
  sed -n "/^## $1\$/,\$p" "$package/README.md" | sed "1,/^\`\`\`$2\$/d" | sed '/^```$/,$d'
}

# Prints a program in tests/drivers/, with the imports that another project would have.
driver() {
  sed 's|^import subpixel|import local/subpixel|; s|^import \.\./\.\./|import local/subpixel/|' \
    "tests/drivers/$1.stet"
}

# README.md's main example runs by the steps that it gives, and does what it says.
readme_block "Start here" stet | (
  start_project start_here
  stet needs --fix
  stet run > printed
  echo "line 20: 836fd6ad5a98" | diff - printed
  readme_block "Start here" text | diff - printed
  test "$(head -n 2 preview.ppm | tail -n 1)" = "768 576"
  test "$(wc -c < preview.ppm)" -eq 1327119
)

readme_block Patches stet | release patches "line 0: 000000000000000000000000000000000000000000
line 1: 000000000000000000000000000000000000000000
line 0: 00000056a9ffa956000000
line 1: 56bfffff"

driver new_screen | release new_screen 21
driver every_call | release every_call "[0, 0, 137, 213, 255, 213, 137, 0, 0]"
