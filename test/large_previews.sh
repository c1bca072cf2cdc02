#!/bin/sh
# Runs tests/large_previews.stet, which draws too many pixels for a development build.
set -e
folder=$(mktemp -d)
trap 'rm -rf "$folder"' EXIT
stet build tests/large_previews.stet -o "$folder/large_previews"
"$folder/large_previews"
