# An invented winter night: rain moves in from the sea toward valleys that are full of cold air.
cell 5 km

district N North Shore
district S South Shore
district I Outer Isle
district V Long Valley
district H High Fell
district E East Moor

map
~ ~ ~ ~ ~ N N N N N N N N H H H H H H H
~ ~ ~ ~ N N N N N N N N N H H H H H H H
~ ~ ~ N N N N N N N N N N H H H H H H H
~ ~ ~ ~ N N N N N N N N N H H H H H H H
~ ~ ~ ~ ~ ~ ~ ~ ~ ~ ~ V V V V H H H H H
~ ~ ~ ~ S S S S S V V V V V V V E E E E
~ ~ ~ S S S S S S V V V V V V V E E E E
~ ~ ~ S S S S S S V V V V V V E E E E E
~ I ~ ~ S S S S S V V V V V E E E E E E
I I ~ ~ S S S S S S V V V V E E E E E E
I I ~ ~ ~ S S S S S V V V E E E E E E E
~ ~ ~ ~ ~ S S S S S V V V E E E E E E E

# meters
grid elevation
  ~   ~   ~   ~   ~  75 105 130 150 175 200 225 250 280 305 330 355 380 410 435
  ~   ~   ~   ~  50  75 105 130  75  85 100 110 125 135 150 160 175 185 200 215
  ~   ~   ~  20  50  75 105 130  75  85 100 110 125 135 150 160 175 185 200 215
  ~   ~   ~   ~  50  75 105 130 150 175 200 225 250 280 305 330 355 380 410 435
  ~   ~   ~   ~   ~   ~   ~   ~   ~   ~   ~ 225 175  85 130 285 375 410 440 465
  ~   ~   ~   ~  50  75 105 130 160 190 215 215 140  75 175 315 380 410 440 470
  ~   ~   ~  20  50  75 105 130 160 190 210 190 105  90 220 335 380 410 440 470
  ~   ~   ~  20  50  75 105 130 160 185 200 160  75 120 260 345 385 410 440 470
  ~  20   ~   ~  50  75 105 130 160 185 190 125  70 160 290 350 385 410 440 470
 20  20   ~   ~  50  75 105 130 160 180 170  95  80 200 310 355 385 410 440 470
 20  20   ~   ~   ~  75 105 130 160 175 145  70 105 240 320 355 385 410 440 470
  ~   ~   ~   ~   ~  75 105 130 160 165 110  60 145 265 325 355 385 410 440 470

hour 0
# degrees Celsius
grid temperature
 ~  ~  ~  ~  ~  3  3  3  2  2  2  2  1  1  1  1  0  0  0  0
 ~  ~  ~  ~  3  3  3  3  1  0  0 -1 -1 -2 -2 -3 -3 -4 -4 -5
 ~  ~  ~  4  3  3  3  3  1  0  0 -1 -1 -2 -2 -3 -3 -4 -4 -5
 ~  ~  ~  ~  3  3  3  3  2  2  2  2  1  1  1  1  0  0  0  0
 ~  ~  ~  ~  ~  ~  ~  ~  ~  ~  ~  2  0 -3 -3  0  1  1  1  0
 ~  ~  ~  ~  3  3  3  3  3  2  2  1 -1 -3 -2  0  1  1  1  0
 ~  ~  ~  4  3  3  3  3  3  2  2  1 -2 -3 -1  1  1  1  1  0
 ~  ~  ~  4  3  3  3  3  3  2  2  0 -2 -2  0  1  1  1  1  0
 ~  4  ~  ~  3  3  3  3  3  2  2  0 -2 -1  1  1  1  1  1  0
 4  4  ~  ~  3  3  3  3  3  2  1 -1 -2  0  1  1  1  1  1  0
 4  4  ~  ~  ~  3  3  3  3  2  1 -1 -2  0  1  1  1  1  1  0
 ~  ~  ~  ~  ~  3  3  3  3  2  0 -2 -1  1  1  1  1  1  1  0

# millimeters in an hour
grid rain
~ ~ ~ ~ ~ 0 0 0 0 0 0 0 0 0 0 0 0 0 0 0
~ ~ ~ ~ 0 0 0 0 0 0 0 0 0 0 0 0 0 0 0 0
~ ~ ~ 0 0 0 0 0 0 0 0 0 0 0 0 0 0 0 0 0
~ ~ ~ ~ 0 0 0 0 0 0 0 0 0 0 0 0 0 0 0 0
~ ~ ~ ~ ~ ~ ~ ~ ~ ~ ~ 0 0 0 0 0 0 0 0 0
~ ~ ~ ~ 1 1 0 0 0 0 0 0 0 0 0 0 0 0 0 0
~ ~ ~ 3 2 1 0 0 0 0 0 0 0 0 0 0 0 0 0 0
~ ~ ~ 4 2 1 1 0 0 0 0 0 0 0 0 0 0 0 0 0
~ 6 ~ ~ 3 1 1 0 0 0 0 0 0 0 0 0 0 0 0 0
5 5 ~ ~ 2 1 1 0 0 0 0 0 0 0 0 0 0 0 0 0
4 4 ~ ~ ~ 1 0 0 0 0 0 0 0 0 0 0 0 0 0 0
~ ~ ~ ~ ~ 1 0 0 0 0 0 0 0 0 0 0 0 0 0 0

hour 3
# degrees Celsius
grid temperature
 ~  ~  ~  ~  ~  4  3  3  3  3  2  2  2  2  1  1  1  1  0  0
 ~  ~  ~  ~  4  4  3  3  1  1  0  0 -1 -1 -2 -2 -3 -3 -4 -4
 ~  ~  ~  4  4  4  3  3  1  1  0  0 -1 -1 -2 -2 -3 -3 -4 -4
 ~  ~  ~  ~  4  4  3  3  3  3  2  2  2  2  1  1  1  1  0  0
 ~  ~  ~  ~  ~  ~  ~  ~  ~  ~  ~  2  0 -2 -2  0  1  1  1  1
 ~  ~  ~  ~  4  4  3  3  3  3  3  2  0 -2 -1  1  1  1  1  1
 ~  ~  ~  4  4  4  3  3  3  3  3  1 -1 -2  0  1  1  1  1  1
 ~  ~  ~  4  4  4  3  3  3  3  2  1 -2 -2  0  1  1  1  1  1
 ~  4  ~  ~  4  4  3  3  3  3  2  0 -2 -1  1  2  1  1  1  1
 5  4  ~  ~  4  4  3  3  3  3  2 -1 -2  0  1  2  1  1  1  1
 5  4  ~  ~  ~  4  3  3  3  3  1 -1 -1  1  2  2  1  1  1  1
 ~  ~  ~  ~  ~  4  3  3  3  2  1 -1  0  1  2  2  1  1  1  1

# millimeters in an hour
grid rain
~ ~ ~ ~ ~ 0 0 0 0 0 0 0 0 0 0 0 0 0 0 0
~ ~ ~ ~ 0 0 0 0 0 0 0 0 0 0 0 0 0 4 4 0
~ ~ ~ 0 0 0 0 0 0 0 0 0 0 0 0 0 0 4 4 0
~ ~ ~ ~ 0 0 0 0 0 0 0 0 0 0 0 0 0 0 0 0
~ ~ ~ ~ ~ ~ ~ ~ ~ ~ ~ 0 0 0 0 0 0 0 0 0
~ ~ ~ ~ 1 2 2 2 2 2 1 1 0 0 0 0 0 0 0 0
~ ~ ~ 1 2 3 4 4 4 3 2 1 0 0 0 0 0 0 0 0
~ ~ ~ 1 2 4 5 5 5 4 2 1 1 0 0 0 0 0 0 0
~ 0 ~ ~ 3 4 5 6 5 4 3 1 1 0 0 0 0 0 0 0
0 0 ~ ~ 2 4 5 5 5 4 2 1 1 0 0 0 0 0 0 0
0 0 ~ ~ ~ 3 4 4 4 3 2 1 0 0 0 0 0 0 0 0
~ ~ ~ ~ ~ 2 2 2 2 2 1 1 0 0 0 0 0 0 0 0

hour 6
# degrees Celsius, with a gap over High Fell
grid temperature
 ~  ~  ~  ~  ~  4  4  4  3  3  3  3  2  2  ?  ?  ?  ?  ?  ?
 ~  ~  ~  ~  4  4  4  4  2  1  1  0  0 -1  ?  ?  ?  ?  ?  ?
 ~  ~  ~  4  4  4  4  4  2  1  1  0  0 -1  ?  ?  ?  ?  ?  ?
 ~  ~  ~  ~  4  4  4  4  3  3  3  3  2  2  2  2  1  1  1  1
 ~  ~  ~  ~  ~  ~  ~  ~  ~  ~  ~  3  1 -2 -2  1  2  2  1  1
 ~  ~  ~  ~  4  4  4  4  3  3  3  2  0 -2 -1  1  2  2  1  1
 ~  ~  ~  4  4  4  4  4  3  3  3  2 -1 -2  0  2  2  2  1  1
 ~  ~  ~  4  4  4  4  4  3  3  3  1 -1 -1  1  2  2  2  1  1
 ~  5  ~  ~  4  4  4  4  3  3  3  1 -1  0  2  2  2  2  1  1
 5  5  ~  ~  4  4  4  4  3  3  2  0 -1  0  2  2  2  2  1  1
 5  5  ~  ~  ~  4  4  4  3  3  2 -1 -1  1  2  2  2  2  1  1
 ~  ~  ~  ~  ~  4  4  4  3  3  1 -1  0  2  2  2  2  2  1  1

# millimeters in an hour
grid rain
~ ~ ~ ~ ~ 0 0 1 2 3 4 4 4 3 ? ? ? ? ? ?
~ ~ ~ ~ 0 0 1 1 2 4 5 5 5 4 ? ? ? ? ? ?
~ ~ ~ 0 0 0 1 1 3 4 5 6 5 4 ? ? ? ? ? ?
~ ~ ~ ~ 0 0 1 1 2 4 5 5 5 4 2 1 1 0 0 0
~ ~ ~ ~ ~ ~ ~ ~ ~ ~ ~ 4 4 3 2 1 0 0 0 0
~ ~ ~ ~ 0 0 0 1 1 2 2 2 2 2 1 1 0 0 0 0
~ ~ ~ 0 0 0 0 0 0 1 1 1 1 1 0 0 0 0 0 0
~ ~ ~ 0 0 0 0 0 0 0 0 0 0 0 0 0 0 0 0 0
~ 0 ~ ~ 0 0 0 0 0 0 0 0 0 0 0 0 0 0 0 0
0 0 ~ ~ 0 0 0 0 0 0 0 0 0 0 0 0 0 0 0 0
0 0 ~ ~ ~ 0 0 0 0 0 0 0 0 0 0 0 0 0 0 0
~ ~ ~ ~ ~ 0 0 0 0 0 0 0 0 0 0 0 0 0 0 0
