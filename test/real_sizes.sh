#!/bin/sh
# Runs tests/real_sizes.stet on the real vector instructions, which a development build lacks.
exec sh tests/run_built.sh real_sizes
