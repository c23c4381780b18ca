# A plan for a mobile. Anything after a # is ignored, and the lines can be in any order.

# Each piece's weight, and its width as it turns on its string.
piece kookaburra: 84.5 g, 130 mm
piece galah:      46 g,   95 mm
piece lorikeet:   31.2 g, 80 mm
piece fairy wren: 12.4 g, 45 mm
piece silvereye:  9.8 g,  40 mm

# The rods that you have. You can list more than you need.
rod jarrah:     480 mm, 28.6 g
rod tassie oak: 347 mm, 12.3 g
rod pine:       220 mm, 5.5 g

# What hangs from what, from left to right. Each arm is given a rod.
# To choose the rod yourself, write it like this:  arm top on jarrah: kookaburra, parrots
arm top:          kookaburra, parrots
arm parrots:      galah, lorikeet, little birds
arm little birds: fairy wren, silvereye

# You can leave these out. They're then as shown here.
end margin: 10 mm       # from a hole's center to the end of its rod
hole spacing: 10 mm     # between the centers of two holes
clearance: 10 mm        # between things on one level, as they turn
max counterweight: 5 g  # on any one rod
