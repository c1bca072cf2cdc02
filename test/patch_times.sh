#!/bin/sh
# Runs tests/patch_times.stet, which needs an optimized build.
set -e
folder=$(mktemp -d)
trap 'rm -rf "$folder"' EXIT
stet build tests/patch_times.stet -o "$folder/patch_times"
"$folder/patch_times"
