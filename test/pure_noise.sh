#!/bin/sh
# Noise uses up every iteration, so this check would take minutes without an optimized build.
set -e
stet build bench/pure_noise.stet -o tmp/pure_noise
tmp/pure_noise
