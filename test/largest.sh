#!/bin/sh
# Runs the largest card, and a large batch, through the built program, $PROGRAM.
set -eu
demo=$(dirname "$0")/../demo

cat > layout <<'END'
card 4096 4096
keep-clear 0 0 2048 4096
box 0 0 4096 4096 #204080 4096
picture 0 0 4096 4096 {photo}
black-picture 2048 0 2048 4096 logo.png
text 2048 0 2048 2048 black center {name}
code 2048 3000 2048 1096 {number}
END
head -n 2 "$demo/riders.csv" > one
"$PROGRAM" layout one --pictures "$demo/pictures" --out huge
grep -qx '0001,short,2048,2048,14336,1213.8' huge/ribbon.csv

# The same on both sides, with a hole between the name and the code.
{ cat layout; echo back; tail -n +2 layout; echo 'hole 4095 2048 1 1'; } > both
"$PROGRAM" both one --pictures "$demo/pictures" --out huge-both
grep -qx '0001,front,short,2048,2048,14336,1213.8' huge-both/ribbon.csv
grep -qx '0001,back,short,2048,2048,14336,1213.8' huge-both/ribbon.csv

# The widest margin leaves two dots by two of each side, and would cut the name and the code.
printf 'card 4096 4096\nbox 0 0 4096 4096 #204080\nback\nbox 0 0 4096 2047 black\n' > flooded
"$PROGRAM" flooded one --margin 2047 --short-panel 2 --out speck
test "$(tail -n +2 speck/ribbon.csv)" = '0001,front,short,2047,2,8198,694.1'
if "$PROGRAM" both one --pictures "$demo/pictures" --margin 2047 --out cut 2> messages; then exit 1; fi
grep -q 'the margin hides part of layout line 6' messages
test "$(ls cut)" = ribbon.csv

# Hiding just the code's last dot, in the card's far corner, is enough to refuse it.
echo 'box 4095 4095 1 1 white' >> layout
if "$PROGRAM" layout one --pictures "$demo/pictures" --out spoiled 2> messages; then exit 1; fi
grep -q 'layout line 8 hides part of layout line 7' messages
test "$(ls spoiled)" = ribbon.csv

# Two riders share the largest picture, and just one has a name that can be seen on the back.
cat > tinted <<'END'
card 4096 4096
picture 0 0 4096 4096 {photo}
back
box 0 0 4096 4096 black
text 0 0 4096 4096 {ink} center {name}
END
printf 'name,ink,photo\nW,black,amara.png\nW,white,amara.png\n' > two
if "$PROGRAM" tinted two --pictures "$demo/pictures" --out dark 2> messages; then exit 1; fi
grep -q "card 0001 .* layout line 5 can't be seen" messages
test -f dark/0002/back/black.png
test ! -e dark/0001

head -n 1 "$demo/riders.csv" > many
for _ in $(seq 100); do tail -n +2 "$demo/riders.csv" >> many; done
"$PROGRAM" "$demo/pass.layout" many --pictures "$demo/pictures" --out batch > summary
grep -qx '400 cards: 300 on short color panels, 100 on full ones' summary

# The cards are made on several cores at once, and each still has to be its own rider's.
for card in $(seq 5 400); do
  diff -r "batch/$(printf %04d "$card")" "batch/000$(((card - 1) % 4 + 1))"
done

# So does each back.
"$PROGRAM" "$demo/two-sided.layout" many --pictures "$demo/pictures" --out pairs > summary
grep -qx '400 cards, 800 sides: 400 on short color panels, 0 on full ones, 400 on none' summary
for card in $(seq 5 400); do
  diff -r "pairs/$(printf %04d "$card")" "pairs/000$(((card - 1) % 4 + 1))"
done
