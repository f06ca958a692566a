# Notes

## Open questions
- **Should the picture give up width to be bright?** Taken as no, since the spec asks for the largest
  that's lit, and any light counts. But on a wall that curves away from the projectors, that reaches
  to where their light only grazes it. One such hall gets 7.1 m at 0.1 lux, where 5 m would have 28,
  and some get 0.0 lux. Only the report's brightness shows it. The alternative is a field for the
  least lux that counts as lit.
- **Does "the same full total" mean the same brightness?** Taken as yes. A share is a part of the
  light on the wall, so the masks also dim whatever is brighter than the picture's dimmest point.
- **What is a rectangle on a curved wall?** Taken as a poster pasted on it: its width is measured
  along the curve. It isn't corrected to look flat from one seat.
- **Is a picture "fully lit" if a gap runs between its samples?** Taken as yes, since the spec goes by
  samples. The report warns wherever no one projector lights all four corners of a cell with no
  shadow between them. It looks for shadows at every millimeter.
- **Must the picture be even between samples, and at each pixel?** Taken as: wherever the projectors
  have the light for it, and averaged over neighboring pixels. The brightness is set at the samples,
  so a dimly lit groove that's thinner than a cell stays dim, with no warning. The masks have 8 bits,
  as projectors do, and are dithered. 16 bits would make each pixel right, but leave the dithering to
  the player.
- **Should it warp the travel pictures too?** The spec only lists grids, masks and a preview, so it
  doesn't. A show needs a player that warps each picture to match the grid.
- **Should it refuse a wall that doubles back or crosses itself, or a `seat` behind the wall?** It
  takes them as entered, so points in the wrong order give a smaller picture, and such a seat a dark
  preview.
- **Should a failed run leave all the old files?** It can leave some new, which don't match the rest.
  It exits with 3, and the next run replaces them all. The alternative is to save all or none.

## Rules that must always hold
1. At every sampled point in the picture, the projectors' whole-number shares add up to the same
   full total.
2. A projector gets no share where a pillar blocks it, or anywhere else that its light doesn't reach.
3. The picture has exactly the proportions that I asked for.
4. The picture contains no unlit sample, and no larger one on the sampling grid is fully lit.
5. With the masks on, a white picture is equally bright wherever it's lit, and nothing spills
   outside it.
6. Where projectors overlap, their alignment grids land on top of each other.
7. The printed brightness asks no projector for more light than it has at a sample, to within one
   of the million shares, and is all the light that the dimmest sample can get.

## Other rules
- The sampling grid's cells have the picture's proportions, and start at the wall's lower left.
- Of equally large pictures, the one nearest the middle of the wall's samples wins, then the leftmost
  and lowest.
- Light that runs along the wall, from a lens that's within a micrometer of being in line with it,
  doesn't light it.
- Pillars are 2 mm thicker all around than entered. They and the wall block light at every height.
- Projectors are ideal: even across the image, of one color, and with a true black.
- In an overlap, a projector's share follows its light there, and fades over a third of the picture's
  shorter side toward its edges and shadows. Where the others lack the light to take over, its fade
  is shorter, and the picture no dimmer.
- The brightness is "limited by" the projector that puts the most light on the dimmest sample.
- Between samples, what one projector lacks is made up by those that have light to spare there.
- The masks are dithered: neighboring pixels mix the two nearest of the 256 levels.
- The printed brightness is rounded down, to a tenth of a lux.
- With no `seat`, the preview is seen from in front of the picture's middle, as far back as its longer
  side. The seat moves aside or forward if the wall or a pillar hides much from there.
- A projector that lights none of the picture is named in the report, and still gets its files.
- The grids are red, green, blue, yellow, magenta and cyan, in the projectors' order, and then repeat.
- An unknown field, a projector inside a pillar, and names that differ only in case are refused.
- So is a number far outside any real hall: a length over 1,000 m, a side of over 16,384 pixels, or
  over 25 million samples. The message gives the range.
- Each file is replaced whole, but a run that fails may leave some old and some new. Other files in
  the folder are left alone, and the hall's file is never overwritten.
