# Up a vertical wall, out through an overhang, and onto the side wall.
panel base at 0 0 0
  hold start-jug 100 130
  hold crimp      60 195 single
  hold sloper    150 205
  hold undercling 95 270

panel overhang at 0 300 0 tilt 40
  hold pocket 120  55 single
  hold pinch   45 110
  hold horn   190 150

panel side at 260 0 0 turn 90
  hold edge  40 330 single
  hold top  150 470

start start-jug start-jug
finish top top
