#!/bin/sh
# Votes on a large family: four styles, each with the 65,535 glyphs that a font file can hold.
set -eu

# Writes a build whose widths are all this much greater.
build() {
  awk -v extra="$1" 'BEGIN {
    print "glyph,width,outline"
    for (i = 0; i < 4 * 65535; i++) {
      printf "style%d/glyph%d,%d,outline%d\n", i / 65535, i % 65535, 500 + i % 300 + extra, i
    }
  }'
}

build 0 > good
build 1 > wider
sed '$d' good > short

"$PROGRAM" short good good good good --liar 1 > out
cmp good out

# Only the last glyph differs, and then every glyph does.
code=0
"$PROGRAM" good good good short short > out || code=$?
[ "$code" = 1 ]
[ "$(wc -l < out)" -eq 3 ]
grep -q '^style3/glyph65534  4, 5  *missing$' out

code=0
"$PROGRAM" good good good wider wider > out || code=$?
[ "$code" = 1 ]
[ "$(wc -l < out)" -eq $((1 + 2 * 4 * 65535)) ]
