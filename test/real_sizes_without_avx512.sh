#!/bin/sh
# A processor that has AVX-512 would otherwise never run the AVX2 version of the vector code.
exec sh tests/run_built.sh real_sizes --no-avx512
