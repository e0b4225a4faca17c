Minimum arm span: 118.005 cm (exactly the square root of 13925.13485)
Widest stretch: 118.005 cm, after move 4
  left hand on horn (panel overhang)
  right hand on pocket (panel overhang)

 Move  Hand   Left        Right      Stretch (cm)
start         start-jug   start-jug         0.000
    1  right  start-jug   crimp            76.322
    2  left   undercling  crimp            82.765
    3  right  undercling  pocket           84.131
    4  left   horn        pocket          118.005  <- widest
    5  right  horn        top             103.954
    6  left   top         top               0.000
