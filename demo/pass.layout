# A season pass. Its color is all on the right, so it takes short panels, unless a rider has a
# colored badge on the far left.
card 1012 638

require name
require number

# The chip's contacts
keep-clear 100 212 152 142

black-picture 40 36 104 104 logo.png
text 164 30 400 76 black left Riverline
text 166 100 400 40 black left Trams · Buses · Ferries

box 620 0 392 638 {color}
box 668 36 296 366 white 14
picture 676 44 280 350 {photo}
text 644 424 344 96 white center {fare}
box 736 528 160 3 white
text 644 544 344 52 white center Zones {zones}

text 290 216 300 38 black left Valid until
text 290 254 300 62 black left {until}

text 44 384 550 78 black left {name}
code 24 478 572 84 {number}
text 24 568 572 44 black center {number}

box 86 158 180 42 {badge_color} 21
text 96 160 160 38 white center {badge}
