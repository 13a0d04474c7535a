#!/bin/sh
# Checks the marks, cycles and times of long loops on 8K frames, in an optimized build.
set -eu

stet build bench/long_loops.stet -o tmp/long_loops
tmp/long_loops
