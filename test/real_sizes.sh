#!/bin/sh
# Runs tests/real_sizes.stet on the real vector instructions. A script that's written in Stet would
# get a development build, which has none. Any arguments are passed to the build.
set -e
folder=$(mktemp -d)
trap 'rm -rf "$folder"' EXIT
stet build tests/real_sizes.stet -o "$folder/real_sizes" "$@"
"$folder/real_sizes"
