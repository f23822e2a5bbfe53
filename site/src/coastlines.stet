// A rough sketch of the world's land, as an SVG path of longitude,latitude pairs. It's drawn as
// dots, so it only has to be good enough to recognize.
pub const land = """
  M-168,66 -162,70 -155,71 -140,69 -127,70 -110,68 -96,69 -88,69 -82,68 -88,64 -94,60 -88,56 -80,52
  -77,57 -78,62 -70,60 -64,60 -56,52 -66,49 -61,46 -70,43 -76,36 -81,31 -80,25 -84,30 -95,29 -98,24
  -95,18 -87,21 -88,16 -83,15 -82,9 -77,8 -81,7 -88,13 -96,16 -105,20 -110,23 -117,32 -124,40
  -124,48 -134,58 -146,61 -154,58 -164,55 -158,59 -165,61Z
  M-124,72 -120,77 -100,80 -80,83 -64,82 -78,77 -78,73 -62,66 -66,62 -77,65 -76,69 -92,73 -104,70Z
  M-72,78 -60,82 -35,84 -14,81 -20,76 -22,70 -39,65 -43,60 -50,62 -54,68 -58,75Z
  M-77,8 -72,12 -62,10 -52,5 -49,-1 -35,-6 -39,-14 -41,-22 -48,-26 -54,-35 -62,-40 -66,-47 -68,-52
  -65,-55 -74,-53 -75,-46 -71,-30 -70,-18 -76,-14 -81,-5 -79,2Z
  M-6,36 10,37 11,33 20,31 23,33 32,31 38,19 43,11 51,12 47,4 39,-4 41,-15 35,-20 33,-28 27,-34
  19,-35 12,-18 14,-11 9,-1 9,4 -8,4 -17,13 -16,23Z
  M-9,37 -9,43 -1,44 -4,48 8,54 9,57 12,54 21,55 24,60 21,61 24,66 17,61 16,56 11,59 5,59 6,63 16,69
  28,71 41,67 60,69 70,73 80,73 103,78 113,74 130,71 142,73 162,70 180,69 180,64 164,60 162,55
  157,51 155,59 142,59 136,55 141,52 135,43 128,40 129,35 125,35 124,40 118,38 122,30 117,23 106,20
  109,12 105,9 100,13 104,1 98,8 97,17 91,22 80,15 78,8 72,20 66,25 57,26 48,30 52,24 60,22 54,17
  44,13 34,29 36,37 27,37 26,41 22,37 19,42 13,46 18,40 16,38 9,44 3,43 -2,37Z
  M114,-22 122,-18 130,-12 137,-12 140,-17 142,-11 147,-19 153,-26 150,-37 141,-38 132,-32 116,-35Z
  M-180,-90 -180,-84 -155,-82 -150,-76 -125,-74 -100,-73 -75,-73 -68,-67 -58,-63 -61,-73 -65,-79
  -40,-80 -25,-75 -10,-71 30,-70 55,-66 72,-69 88,-66 135,-66 170,-71 163,-78 180,-84 180,-90Z
  M-24,65 -16,67 -13,65 -19,63Z M-6,50 2,51 -3,59 -7,57Z M44,-17 49,-12 50,-16 47,-25 44,-24Z
  M130,32 141,35 145,44 141,45 138,38Z M95,5 104,-1 107,-6 115,-8 105,-8Z M109,1 117,7 118,1 115,-4
  110,-3Z M131,-1 143,-3 150,-10 139,-8Z M166,-46 173,-40 173,-35 178,-38 171,-46Z
  """
