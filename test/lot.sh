#!/bin/sh
# Checks that the whole production lot gives the cycles and marks that it always has.
set -eu

stet build bench/lot.stet -o tmp/lot
found=$(tmp/lot)
echo "$found"
test "$found" = "1334100 cycles, 46901285 marks, checksum -3627593548778770654"

# Its defect reports count every one of those marks.
found=$(tmp/lot 200 5 whole 2)
echo "$found"
test "${found%, checksum *}" = "1334100 cycles, 46901285 marks"
