#!/bin/sh
# Runs tests/large_previews.stet, which draws too many pixels for a development build.
exec sh tests/run_built.sh large_previews
