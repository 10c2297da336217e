#!/bin/sh
# Results mustn't depend on the processor or the number of cores. So this compares the same drawn
# runs with the model in builds for AVX-512 and for AVX2, each on one, two and three cores. A
# processor that lacks those instructions runs older ones.
set -eu

folder=$(mktemp -d)
trap 'rm -rf "$folder"' EXIT

stet build test/drawn_runs.stet -o "$folder/newest"
stet build test/drawn_runs.stet --no-avx512 -o "$folder/older"
for build in newest older; do
  for cores in 1 2 3; do
    echo "the $build instructions, on $cores of the cores"
    STET_CORES=$cores "$folder/$build" 300
  done
done
