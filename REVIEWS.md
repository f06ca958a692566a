# Reviews

## 2027-01-07, at 1da51a5
I ran 300 random halls against a separate model of the light, with arcs, corners, pillars, `least_lux`
and `least_percent`. Spot checks found the frames even, but for nine spots that follow the pixels' size,
and no projector was wrongly switched off or had anything but black in its new files. About 1,100 halls
with numbers at the ends of their ranges gave no panic. I also tried photos that are cut short, 16-bit,
one pixel wide, repeated or replaced during a run, 999 and 1,000 photos, eight of 24 megapixels (6 s,
236 MB), links, pipes, odd names, and photos inside FOLDER. None was overwritten.

I found two bugs. The cases below are changes to this hall, which gives 4.00 by 2.25 m at 192.0 lux:

    {"wall": {"points": [{"x": -2, "y": 6}, {"x": 2, "y": 6}], "bottom": 1, "top": 3.25},
     "projectors": [{"name": "a", "position": {"x": 0, "y": 0, "z": 2}, "aim": {},
       "lumens": 3000, "throw_ratio": 1.2, "pixels": {"width": 1280, "height": 800}}]}

A projector that's added is like `a`, but for what's given.

### Bug 1: a side wall that carries none of the picture cuts its brightness to a third
- **Input:** add two side walls, so that the points are (-2, 4), (-2, 6), (2, 6) and (2, 4).
- **Right answer:** 192.0 lux. The report puts the picture from 2.00 m along the wall and 4.00 m wide,
  so it's the same picture, on just the front wall, and all of that gets 192 lux. README.md says that
  the picture is as bright as it can be.
- **What it did:** it prints `Brightness: 64.0 lux`, with no warning, and the mask gives 64 lux.
- With `"least_lux": 100`, it gives 3.98 by 2.24 m at 192.0 lux, though the whole 4.00 m has that light.
- A hall and its mirror image disagree. With `throw_ratio` 1.1, `a` at `x` -1.5 with `turn` 12 gives
  15.1 lux, and at `x` 1.5 with `turn` -12 gives 70.8 lux. Both pictures are just the front wall.

It takes a picture that starts exactly at a corner, as round measurements can give.

### Bug 2: a thin shadow gets no warning if a weak projector reaches it
- **Input:** add `"least_lux": 100`, a pole `{"x": 0.01, "y": 5.5, "diameter": 0.01}`, and a projector
  `b` at `x` 1.5, with `turn` -12, 500 lumens and `throw_ratio` 1.1.
- **Right answer:** the warning of a dark line at 2.00 to 2.02 m, which the same hall gets without `b`.
  README.md says that where all the projectors together have too little light between samples, "the
  report warns of gaps and shadows", and that it "warns of every dark line that a thin pole or a small
  step leaves on a flat wall". It excepts only a groove. (NOTES.md's narrower rule does hold.)
- **What it did:** it prints 192.0 lux and no warning. With the masks on, a line about 15 mm wide runs
  down the middle of the picture at 25 lux, a quarter of `least_lux`. If `b` has 100 lumens, it's 5 lux.

### For the owner to decide
NOTES.md or README.md names each of these, but they could hurt.
1. **A projector that's reported as switched off can keep frames that aren't black.** Add `b` at `x` 3.5,
   and make a show with `--crop 100`. Set `least_percent` to 15, and run into the same folder with no
   photos. The report says that `b` is switched off, and warns of nothing, but the old frames still count
   on it. Unplugged, a white photo falls from 192 to 96 lux at its right edge. The example at 16:9 with
   `least_percent` 5 loses about 9% at its left edge. Rule 13 says that pulling the plug changes nothing.
   Should a run with no photos warn of old frames?
2. **Switching off a projector that "hardly helps" can cost most of the brightness.** Move `a` to `x` -0.7,
   and add `edge` at `x` 4.2, and `old` at `x` 0 with 500 lumens. That gives 224.0 lux, with 6% from
   `edge`. With `least_percent` 10 it gives 32.0 lux, and nothing says that it was brighter.
3. **Projectors that are each under `least_percent` are switched off until the picture can spare no more.**
   Six copies of `a` give 17% each and 1152.0 lux. With `least_percent` 20, five go, and 192.0 lux
   is left.
4. **Of equally large pictures, the middle one wins, however dim.** Run the wall from `x` -6 to 6, move `a`
   to `x` -4, and add one of 300 lumens at `x` 1. The picture gets 19.2 lux, with no warning.
   `"least_lux": 100` finds one of the same size with ten times the light.
5. **A groove between samples is dim with no warning.** Put (0.004, 6), (0.01, 6.05) and (0.016, 6) between
   the wall's ends, with `sample_spacing` 0.25. About 10 cm of the picture gets 23 lux in place of 192.

## 2027-01-07, at 95fc223
The code is as in the review above, so its bugs stand, and I looked elsewhere. I looked at previews and
grids on round, convex, U-shaped and high walls, from many seats. I tried odd JSON (a byte-order mark,
UTF-16, repeated fields, nulls), options in any order, FOLDER as `.`, `..` or a link, and FOLDER left out.
I also tried runs that are killed or can't finish a file, two runs at once, 24 projectors (17 s), and walls
of many points. In 40 random halls with any roll and four gammas, a checkerboard and stripes of 20
megapixels gave half the mask's light at every pixel, within one level.

I found two more bugs, which are numbered on from those above. Neither touches the masks or the frames.
The cases are changes to the same hall.

### Bug 3: the preview can look over the top of the picture, and miss the photo altogether
- **Input:** a room 6 m by 8 m with the picture on three walls, seen from the back, and any 3:2 photo.
  The points are (-3, 0), (-3, 8), (3, 8) and (3, 0), with `bottom` 1.5, `top` 3.3, `picture` 12:1, and
  `seat` (0, 0, 1.3). Raise `a` to `z` 2.5. Add `l` at (2, 4, 2.5) with `turn` -90, and `r` at
  (-2, 4, 2.5) with `turn` 90, both with `throw_ratio` 0.5.
- **Right answer:** `preview-001.ppm` shows the photo, which is straight ahead of the seat, 8 m away, and
  1 to 14 degrees above eye level. README.md calls that file "the view from the seat, with those frames
  showing", and has the volunteer check the show by it. The picture's ends may be too far round to fit,
  but its middle isn't.
- **What it did:** it exits with 0, and reports a photo of 2.70 by 1.80 m, but `preview-001.ppm` has not
  one pixel of it. `preview.ppm` misses the whole front wall too, and is mostly the dark above the walls.
  From a seat at `y` 1, only the photo's top edge shows. From `y` -3, all of it does.
- In examples/hall.json, a `seat` at (0, 5, 1.3) loses the lowest tenth of a 3:2 photo, with dark to spare
  above it, so the photo looks cropped when it isn't.
- It can happen with no `seat`. With the wall from `x` -1 to 1, `bottom` 7, `top` 8.125 and `a` at `z` 7.5,
  the preview has none of the photo.

### Bug 4: the alignment grid loses whole lines on a wall that's lit at a slant
- **Input:** the points (-1, 3), (-1, 6) and (2, 6), and `picture` 8:3. That gives 32.0 lux, and no warning.
- **Right answer:** six upright lines on the side wall, 33 cm apart. A square is 16 pixels wide or more
  there, so there's room to draw them. The volunteer lines the projectors up by these lines, and rule 6
  needs each projector to draw the same ones.
- **What it did:** in `a-grid.ppm`, the lines at 2.08 and 2.41 m along the wall, at columns 337 and 356,
  aren't there at all. Their red is 77, like the background's. Three of the other four reach only 94 to
  129 of 255.
- With the points (-1, 3), (-1, 12) and (3, 12), and `picture` 8:1, it loses 11 of the side wall's 33
  lines, and the bold middle one is among them.

### For the owner to decide
6. **A P6 photo whose header has Windows line ends can be shown in the wrong colors.** Take
   `P6\r\n3 2\r\n255\r\n`, and six pixels of (200, 30, 10). It exits with 0, and the frame is green,
   (10, 200, 30). The format allows only one blank after the header, and such a file is usually refused.
   But it passes when its last byte is 9 to 13, 32 or 35, as in a dark corner, since NOTES.md lets blanks
   and comments follow the pixels.
7. **A wall of many points slows every photo, and not just the start.** README.md gives half a minute for
   the example with 300 points. I measured 20 s, and then 10 s more for each photo, even one of six pixels.
   At that rate 100 photos take 17 minutes, with nothing printed. With one arc, each takes under a second.
8. **Two runs into one folder can mix their shows, and both exit with 0.** I started a red show and a blue
   one together on the example. In one try of three, slide 001 was red on `left` and blue on the other two.
   Should a second run be refused?
