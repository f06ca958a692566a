# Reviews

## 2027-01-07, at 1da51a5
I ran 300 random halls against a separate model of the light, with arcs, corners, pillars, `least_lux`
and `least_percent`. Spot checks found the frames even, but for nine spots that follow the pixels' size,
and no projector was wrongly switched off or had anything but black in its new files. About 1,100 halls
with numbers at the ends of their ranges gave no panic. I also tried photos that are cut short, 16-bit,
one pixel wide, repeated or replaced during a run, 999 and 1,000 photos, eight of 24 megapixels (6 s,
236 MB), links, pipes, odd names, and photos inside FOLDER. None was overwritten.

I found two bugs. The cases below are changes to this hall, which gives 4.00 by 2.25 m at 192.0 lux:

    {"wall": {"points": [{"x": -2, "y": 6}, {"x": 2, "y": 6}], "bottom": 1, "top": 3.25},
     "projectors": [{"name": "a", "position": {"x": 0, "y": 0, "z": 2}, "aim": {},
       "lumens": 3000, "throw_ratio": 1.2, "pixels": {"width": 1280, "height": 800}}]}

A projector that's added is like `a`, but for what's given.

### Bug 1: a side wall that carries none of the picture cuts its brightness to a third
- **Input:** add two side walls, so that the points are (-2, 4), (-2, 6), (2, 6) and (2, 4).
- **Right answer:** 192.0 lux. The report puts the picture from 2.00 m along the wall and 4.00 m wide,
  so it's the same picture, on just the front wall, and all of that gets 192 lux. README.md says that
  the picture is as bright as it can be.
- **What it did:** it prints `Brightness: 64.0 lux`, with no warning, and the mask gives 64 lux.
- With `"least_lux": 100`, it gives 3.98 by 2.24 m at 192.0 lux, though the whole 4.00 m has that light.
- A hall and its mirror image disagree. With `throw_ratio` 1.1, `a` at `x` -1.5 with `turn` 12 gives
  15.1 lux, and at `x` 1.5 with `turn` -12 gives 70.8 lux. Both pictures are just the front wall.

It takes a picture that starts exactly at a corner, as round measurements can give.

### Bug 2: a thin shadow gets no warning if a weak projector reaches it
- **Input:** add `"least_lux": 100`, a pole `{"x": 0.01, "y": 5.5, "diameter": 0.01}`, and a projector
  `b` at `x` 1.5, with `turn` -12, 500 lumens and `throw_ratio` 1.1.
- **Right answer:** the warning of a dark line at 2.00 to 2.02 m, which the same hall gets without `b`.
  README.md says that where all the projectors together have too little light between samples, "the
  report warns of gaps and shadows", and that it "warns of every dark line that a thin pole or a small
  step leaves on a flat wall". It excepts only a groove. (NOTES.md's narrower rule does hold.)
- **What it did:** it prints 192.0 lux and no warning. With the masks on, a line about 15 mm wide runs
  down the middle of the picture at 25 lux, a quarter of `least_lux`. If `b` has 100 lumens, it's 5 lux.

### For the owner to decide
NOTES.md or README.md names each of these, but they could hurt.
1. **A projector that's reported as switched off can keep frames that aren't black.** Add `b` at `x` 3.5,
   and make a show with `--crop 100`. Set `least_percent` to 15, and run into the same folder with no
   photos. The report says that `b` is switched off, and warns of nothing, but the old frames still count
   on it. Unplugged, a white photo falls from 192 to 96 lux at its right edge. The example at 16:9 with
   `least_percent` 5 loses about 9% at its left edge. Rule 13 says that pulling the plug changes nothing.
   Should a run with no photos warn of old frames?
2. **Switching off a projector that "hardly helps" can cost most of the brightness.** Move `a` to `x` -0.7,
   and add `edge` at `x` 4.2, and `old` at `x` 0 with 500 lumens. That gives 224.0 lux, with 6% from
   `edge`. With `least_percent` 10 it gives 32.0 lux, and nothing says that it was brighter.
3. **Projectors that are each under `least_percent` are switched off until the picture can spare no more.**
   Six copies of `a` give 17% each and 1152.0 lux. With `least_percent` 20, five go, and 192.0 lux
   is left.
4. **Of equally large pictures, the middle one wins, however dim.** Run the wall from `x` -6 to 6, move `a`
   to `x` -4, and add one of 300 lumens at `x` 1. The picture gets 19.2 lux, with no warning.
   `"least_lux": 100` finds one of the same size with ten times the light.
5. **A groove between samples is dim with no warning.** Put (0.004, 6), (0.01, 6.05) and (0.016, 6) between
   the wall's ends, with `sample_spacing` 0.25. About 10 cm of the picture gets 23 lux in place of 192.
