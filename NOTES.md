# Notes

## Open questions
None.

## Rules that must always hold
1. At every sample in the picture, the projectors' whole-number shares add up to the same full total,
   which means the same brightness. So with the masks on, a white picture is equally bright wherever
   it's lit, and nothing spills outside it.
2. A projector gets no share where a pillar blocks it, or anywhere else that its light doesn't reach.
3. The picture has exactly the requested proportions, with its width measured along the wall.
4. The picture contains no unlit sample, and no larger one on the sampling grid is fully lit. A sample
   is lit if a projector reaches it, and all that do put at least `least_lux` on it together, at full
   white. So the picture is never dimmer than `least_lux`. A billionth of that may be missing.
5. The printed brightness is all the light that the dimmest sample can get, and asks no projector for
   more light than it has at a sample, to within one of the million shares.
6. Where a picture ends at a corner, left or right, the wall beyond never dims it, except by a shadow.
7. Where projectors overlap, their alignment grids land on top of each other.
8. With all its frames showing, each part of a photo lands in the same place from every projector,
   and gets the light that it asks for, as evenly as the masks give white.
9. No pixel of a frame is brighter than its mask's, and it's black unless its middle lands on the
   photo.
10. A photo is never stretched, and never loses more than `--crop` allows.
11. Neither a photo nor the hall's file is ever overwritten.
12. A projector that would give `least_percent` or more is never switched off, and switching off never
    costs more than a fifth of the brightness, beyond a billionth.
13. A projector that's reported as switched off has nothing but black in the files that the run saves,
    and in the rules above its light reaches nothing. Unplugging it changes no show in the folder,
    unless the report warns of old frames.

## Other rules
These are the ones that neither SPEC.md nor README.md gives.

### The hall
- A number outside its range is refused, and the message names the field and the range. That goes for
  any that's far outside a real hall, such as a length over 1,000 m or a side of over 16,384 pixels.
  `least_percent` is written without a point.
- An unknown field, a projector inside a pillar, names that differ only in case, and a wall of over 25
  million samples are refused too.
- Projectors are ideal: even across the image, of one color, and with a true black.
- The pillars and the wall block light at every height.
- Light that runs along the wall, from a lens that's within a micrometer of being in line with it,
  doesn't light it. Such a piece of wall, if it's straight, casts no shadow either.

### The picture and its light
- The sampling grid's cells have the picture's proportions, and start at the wall's lower left.
- A sample on a picture's left or right edge that's under half a millimeter from a corner is on the
  picture's own piece of wall.
- Of equally large pictures, the one nearest the middle of the wall's samples wins, then the leftmost
  and lowest.
- If no picture fits and `least_lux` is above 0, the message also suggests lowering it.
- In an overlap, a projector's share follows its light there, even if that's under `least_lux`. It
  fades over a third of the picture's shorter side toward its edges and shadows. Where the others lack
  the light to take over, its fade is shorter, and the picture no dimmer.
- Between samples, what one projector lacks is made up by those that have light to spare there.

### Switching off
- The projectors are judged weak just once, with all of them on. Of two with the same printed
  percentage, the first in the hall's list is tried first. The four fifths are of the unrounded
  brightness.
- A weak one that stays on says that the picture needs it, even if it now gives `least_percent` or more.
- The other lines, the warnings and the previews are those of the projectors that stay on.

### The report
- The printed brightness is rounded down, to a tenth of a lux, and the warning of a dim picture goes by
  that. Setting `least_lux` to it needn't bring back the picture if the first run's `least_lux` was
  finer than a tenth, or if it's over 1,000,000 lux, which can't be entered.
- Every projector has a line in the hall's order, and gets all its files, even if it's switched off or
  lights none of the picture.
- A photo's line gives the size of the part that shows.
- The warnings of old frames come first, in the hall's order, then those of dark lines, and last that
  of a dim picture.
- A dark line is warned of wherever no one projector lights all four corners of a cell with no shadow
  between them. Shadows are looked for at every millimeter.
- An old frame is a file in a projector's folder that's named with three digits and `.ppm`, past the
  last photo's number, whatever it holds. It's left alone. Old previews aren't warned of.
- A run with no photos warns only of the old frames of projectors that are switched off. There, a
  folder that can't be read counts as having some.

### Alignment grids and previews
- The grids are red, green, blue, yellow, magenta and cyan, in the hall's order, and then repeat. A
  projector that's switched off keeps its turn.
- Wherever a square of a grid is at least eight pixels each way, every line is unbroken, in its place
  to within a pixel, and at least halfway from the background's value to the full color's. That goes
  for the border, the diagonals and the circle too.
- With no `seat`, the preview is seen from in front of the picture's middle, as far back as its longer
  side. The seat moves aside or forward if the wall or a pillar hides much from there.
- A preview shows as much on either side of the picture's middle as fits. It's at most about 135
  degrees wide, unless the middle needs more.

### Photos and files
- A photo is read again when its turn comes. One that has gone bad since it was checked gives exit 3,
  and a pipe is refused with exit 2.
- A photo with a value above its largest is invalid. So is one with anything after its last pixel but
  blanks, comments or another PPM image, which are ignored.
- In each of red, green and blue, a photo asks for (value ÷ largest value)^2.2 of the picture's
  brightness, whatever each projector's `gamma` is.
- A frame's pixel gives the average light of the photo's pixels that it covers. A checkerboard of four
  or more each way to a pixel comes out at half the light, within 5%. A small photo is enlarged by
  mixing the light of the four nearest pixels.
- Each file is replaced whole, and other files in the folder are left alone.
- Links inside FOLDER aren't followed out of it, so a photo that's named by one gives exit 2, and a
  projector's folder that is one gives exit 3.
