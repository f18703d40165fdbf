#!/bin/sh
# Votes on a large family: four styles, each with the 65,535 glyphs that a font file can hold.
set -eu

# Writes a build whose widths are all this much greater.
build() {
  awk -v extra="$1" 'BEGIN {
    print "glyph,width,outline"
    for (i = 0; i < 4 * 65535; i++) {
      printf "style%d/glyph%d,%d,outline%d\n", i / 65535, i % 65535, 500 + i % 300 + extra, i
    }
  }'
}

build 0 > good
build 1 > wider
sed '$d' good > short

"$PROGRAM" short good good good good --liar 1 > out
cmp good out

"$PROGRAM" short good good short good --majority > out
cmp good out

# The liar's junk is 100 MB of commas.
{ echo glyph,width,outline; head -c 100000000 /dev/zero | tr '\0' ,; } > commas
"$PROGRAM" commas good good good good --liar 1 > out
cmp good out

# The liar helps two builders to a release, and the other two lack just the last glyph.
timeout 60 "$PROGRAM" wider good good short short --liar 1 --majority --audit > out
[ "$(head -n 1 out)" = 'builders 2, 3: 262,140 glyphs, published' ]
[ "$(grep 'false echo' out)" = 'builder 1: false echo in round 2' ]

# Only the last glyph differs, and then every glyph does.
code=0
"$PROGRAM" good good good short short > out || code=$?
[ "$code" = 1 ]
[ "$(wc -l < out)" -eq 3 ]
grep -q '^style3/glyph65534  4, 5  *missing$' out

code=0
"$PROGRAM" good good good wider wider > out || code=$?
[ "$code" = 1 ]
[ "$(wc -l < out)" -eq $((1 + 2 * 4 * 65535)) ]

# Audits lists whose glyphs are all wider, shuffled, reversed, or each in a style of its own. The
# shuffle deals them into 510 piles of 514 and stacks those backward, so at most 514 can stay put.
awk 'NR == 1 { print; next } { rows[NR - 2] = $0 } END {
  for (column = 509; column >= 0; column--) for (i = column; i < NR - 1; i += 510) print rows[i]
}' good > shuffled
awk 'NR == 1 { print; next } { rows[NR] = $0 } END { for (i = NR; i > 1; i--) print rows[i] }' \
  good > reversed
sed '2,$s|/\([^,]*\)|-\1/a|' good > restyled

code=0
timeout 60 "$PROGRAM" good wider shuffled reversed restyled --audit > out || code=$?
[ "$code" = 1 ]
[ "$(grep -c '^  style./: 65,535 changed, 0 missing, 0 extra$' out)" -eq 4 ]
[ "$(grep -c '^  style./: 0 changed, 65,535 missing, 0 extra$' out)" -eq 4 ]
[ "$(grep -c '^    and 65,530 more$' out)" -eq 8 ]
[ "$(grep -c '/: 0 changed, 0 missing, 1 extra$' out)" -eq $((4 * 65535)) ]
[ "$(grep 'order:' out)" = "$(printf '  order: %s moved\n' 261,626 262,139)" ]
