#!/bin/sh
# Runs README.md's example of a defect report as a caller would copy it, on its own frame and others.
set -eu
mkdir -p tmp

sed -n '/^## From a frame to a grade/,/^```$/p' README.md | sed '1,/^```stet/d; $d; s|factory/pixelarray/|../|
  s|factory/|../|' > tmp/example.stet
test "$(stet run tmp/example.stet)" = "3 cells in 1 cycle
cluster of 2 at 1, 0, up to 255
point of 1 at 4, 0, up to 130
too many: cluster"

# The same example, on a wholly lit frame whose sides are its arguments.
sed 's|frame: List<u8> = .*|sides = Env.args().map(arg => arg.to_int() else panic("not a number"))\
  frame = List.filled(sides[0] * sides[1], u8(255))|
  s|Grid(5, 2,|Grid(sides[0], sides[1],|' tmp/example.stet > tmp/lit_example.stet
stet build tmp/lit_example.stet --dev -o tmp/lit_example

fails_for() {
  said=$(tmp/lit_example "$1" "$2" | tail -n 1)
  test "$said" = "too many: $3" || { echo "a lit frame of $1 by $2: $said"; exit 1; }
}

fails_for 1920 1080 blob
fails_for 20 1 line

# It allows only points, so any other defect fails the panel, whatever its shape.
for width in 2 3 4 5 15 16 17 130; do
  for height in 1 2 4 5 15 16 130; do
    size=$((width * height))
    side=$((width > height ? width : height))
    if [ $size -le 15 ]; then
      fails_for $width $height cluster
    elif [ $side -ge 16 ] && [ $size -le $((4 * side)) ]; then
      fails_for $width $height line
    else
      fails_for $width $height blob
    fi
  done
done
