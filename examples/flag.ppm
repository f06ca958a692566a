P3
# A yellow cross on blue, in 4 by 3 pixels.
4 3
255
  0  90 170  255 205   0    0  90 170    0  90 170
255 205   0  255 205   0  255 205   0  255 205   0
  0  90 170  255 205   0    0  90 170    0  90 170
