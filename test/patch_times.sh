#!/bin/sh
# Runs tests/patch_times.stet, which needs an optimized build.
exec sh tests/run_built.sh patch_times
