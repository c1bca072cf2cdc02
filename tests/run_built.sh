#!/bin/sh
# Builds tests/NAME.stet, optimized, and runs it. The first argument is NAME, and any others are
# passed to the build. The scripts in test/ call this, since one that's written in Stet would get a
# development build. It isn't in test/ itself, because every script there is run as a test.
set -e
name=$1
shift
folder=$(mktemp -d)
trap 'rm -rf "$folder"' EXIT
stet build "tests/$name.stet" -o "$folder/$name" "$@"
"$folder/$name"
