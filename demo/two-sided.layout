# A pass that hangs from a lanyard. Its back is all black, and so takes no color panels.
card 1012 638

require name
require number

# The lanyard's slot. It's at the top left of the front, and so at the top right of the back.
hole 40 30 160 36

black-picture 40 150 104 104 logo.png
text 164 144 400 76 black left Riverline
text 166 214 400 40 black left Trams · Buses · Ferries

box 620 0 392 638 {color}
box 668 36 296 366 white 14
picture 676 44 280 350 {photo}
text 644 424 344 96 white center {fare}
text 644 544 344 52 white center Zones {zones}

text 44 424 550 78 black left {name}
text 44 544 550 52 black left Valid until {until}

back

# The magnetic stripe
keep-clear 0 90 1012 150

text 44 270 924 40 black left This pass is only for the person whose photo is on the front.
text 44 314 924 40 black left If you find it, please hand it in at any Riverline fare office.

code 220 410 572 130 {number}
text 220 548 572 44 black center {number}
