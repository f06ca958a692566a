# Notes

## Open questions
None.

## Rules that must always hold
1. At every sampled point in the picture, the projectors' whole-number shares add up to the same
   full total, whatever `least_lux` is. The same total means the same brightness.
2. A projector gets no share where a pillar blocks it, or anywhere else that its light doesn't reach.
3. The picture has exactly the proportions that I asked for, with its width measured along the wall.
4. The picture contains no unlit sample, and no larger one on the sampling grid is fully lit. A
   sample is lit if a projector reaches it, and all that do put at least `least_lux` on it together,
   at full white. Light that falls short by less than a billionth of that is enough.
5. With the masks on, a white picture is equally bright wherever it's lit, and nothing spills
   outside it.
6. Where projectors overlap, their alignment grids land on top of each other.
7. The printed brightness asks no projector for more light than it has at a sample, to within one
   of the million shares, and is all the light that the dimmest sample can get.
8. The picture is never dimmer than `least_lux`, beyond that billionth.
9. With all its frames showing, each part of a photo lands in the same place from every projector,
   and gets the light that it asks for, as evenly as the masks give white.
10. No pixel of a frame is brighter than its mask's, and it's black unless its middle lands on the
    photo.
11. A photo is never stretched, and never loses more than `--crop` allows.
12. Neither a photo nor the hall's file is ever overwritten.
13. A projector that's reported as switched off has nothing but black in the files that the run
    saves. In the rules above, its light reaches nothing.
14. A projector that would give `least_percent` or more is never switched off.
15. Where a picture ends at a corner, left or right, the wall beyond never dims it, except by a shadow.
16. Switching off never costs more than a fifth of the brightness, beyond a billionth.
17. Unplugging a switched-off projector changes no show in the folder, unless the report warns of old
    frames.

## Other rules
- `least_lux` is a number from 0 to 1,000,000, and 0 if it's left out. Anything else is refused with
  exit 2, and the message names the field.
- The picture isn't turned down to `least_lux`, and a projector that's too weak alone still takes its
  share.
- If no picture fits and `least_lux` is above 0, the message also suggests lowering it.
- If `least_lux` is 0 and the printed brightness is under 10.0 lux, the report's last line warns that
  the picture is very dim.
- `least_percent` is a whole number from 0 to 20, written without a point, and 0 if it's left out.
  Anything else is refused with exit 2, and the message names the field.
- A projector is weak if, with every projector on, its line would print a percentage under
  `least_percent`. They're judged once. One that lights none of the picture isn't weak.
- The weak ones are tried in turn: the lowest printed percentage first, and then the first in the
  hall's list. One is switched off if, without it and those already off, the picture is fully lit and
  has four fifths of its unrounded brightness with every projector on, less a billionth.
- Any other weak one says that it stays on because the picture needs it, with what it gives in the
  end, even if that's now `least_percent` or more.
- Switching off never moves or shrinks the picture. The brightness, the other lines, the warnings and
  the previews are those of the projectors that stay on, so the picture may get a dark line between
  samples, which is warned of.
- A projector that's switched off keeps its place in the report and in the order of the grids' colors,
  and gets all its files.
- Lit goes by samples. The report warns wherever no one projector lights all four corners of a cell
  with no shadow between them, and looks for shadows at every millimeter. A groove that's only dim
  gets no warning.
- The sampling grid's cells have the picture's proportions, and start at the wall's lower left.
- A sample on a picture's left or right edge that's under half a millimeter from a corner is on the
  picture's own piece of wall. Inside a picture, one that's just at a corner is on the piece to its left.
- Of equally large pictures, the one nearest the middle of the wall's samples wins, then the leftmost
  and lowest.
- Light that runs along the wall, from a lens that's within a micrometer of being in line with it,
  doesn't light it. Such a piece of wall, if it's straight, casts no shadow either.
- Pillars are 2 mm thicker all around than entered. They and the wall block light at every height.
- Projectors are ideal: even across the image, of one color, and with a true black.
- In an overlap, a projector's share follows its light there, and fades over a third of the picture's
  shorter side toward its edges and shadows. Where the others lack the light to take over, its fade
  is shorter, and the picture no dimmer.
- The brightness is "limited by" the projector that puts the most light on the dimmest sample.
- Between samples, what one projector lacks is made up by those that have light to spare there.
- The masks have 8 bits, and are dithered: neighboring pixels mix the two nearest of the 256 levels.
- The printed brightness is rounded down, to a tenth of a lux. Setting `least_lux` to it needn't
  bring back the picture if the first run's `least_lux` was finer than a tenth, or if it's over
  1,000,000 lux, which can't be entered.
- With no `seat`, the preview is seen from in front of the picture's middle, as far back as its longer
  side. The seat moves aside or forward if the wall or a pillar hides much from there.
- A preview shows the picture's middle from bottom to top, unless something hides it, and then as much
  on either side as fits. It's at most about 135 degrees wide, unless the middle needs more.
- A projector that lights none of the picture is named in the report, and still gets its files.
- Wherever a square of a grid is at least eight pixels each way, every line is unbroken, in its place
  to within a pixel, and at least halfway from the background's value to the full color's. That goes
  for the border, the diagonals and the circle too.
- The grids are red, green, blue, yellow, magenta and cyan, in the projectors' order, and then repeat.
- A wall that doubles back or crosses itself, or a `seat` behind the wall, is taken as entered.
- An unknown field, a projector inside a pillar, and names that differ only in case are refused.
- So is a number far outside any real hall: a length over 1,000 m, a side of over 16,384 pixels, or
  over 25 million samples. The message gives the range.
- Each file is replaced whole, but a run that fails may leave some old and some new, and exits with 3.
  Other files in the folder are left alone.
- Every photo is checked before anything is saved, and read again when its turn comes, so that memory
  doesn't grow with their number. One that has gone bad in between gives exit 3, and a pipe is
  refused with exit 2.
- A photo with a value above its largest is invalid. So is one with anything after its last pixel but
  blanks, comments or another PPM image, which are ignored.
- In each of red, green and blue, a photo asks for (value ÷ largest value)^2.2 of the picture's
  brightness, whatever each projector's `gamma` is.
- A frame's pixel gives the average light of the photo's pixels that it covers. A checkerboard of four
  or more each way to a pixel comes out at half the light, within 5%. A small photo is enlarged by
  mixing the light of the four nearest pixels.
- An all-white photo that covers the picture gives the masks, byte for byte.
- A photo's line in the report gives the size of the part that shows, and the nearest whole percentage
  that's cut off, with halves rounded up.
- Links inside FOLDER aren't followed out of it, so a photo that's named by one gives exit 2, and a
  projector's folder that is one gives exit 3.
- A frame left from an earlier show is a file in a projector's folder that's named with three digits
  and `.ppm`, past the last photo's number. It's left alone, and is the report's first warning. Old
  previews aren't warned of.
- A run with no photos warns only of each switched-off projector whose folder has a frame, whatever
  that holds, or can't be read. It leaves them alone. These are the first warnings, in the hall's order.
