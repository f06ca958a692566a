P3
# A sunset over the sea, in 6 by 4 pixels.
6 4
255
 60  80 160   70  85 165   90  90 170  110  95 170   90  90 170   70  85 165
220 130 110  240 150 100  255 190 110  255 240 190  255 190 110  240 150 100
 40  60 110   60  70 120  150 120 120  230 180 130  150 120 120   60  70 120
 15  35  80   20  40  85   40  55  95   90  85 105   40  55  95   20  40  85
