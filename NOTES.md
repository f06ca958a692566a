# Notes

## Open questions
- **Does "the same full total" mean the same brightness?** Taken as yes. A share is a part of the
  light on the wall, so the masks also dim whatever is brighter than the picture's dimmest point.
- **What is a rectangle on a curved wall?** Taken as a poster pasted on it: its width is measured
  along the curve. It isn't corrected to look flat from one seat.

## Rules that must always hold
1. At every sampled point in the picture, the projectors' whole-number shares add up to the same
   full total.
2. A projector gets no share where a pillar blocks it, or anywhere else that its light doesn't reach.
3. The picture has exactly the proportions that I asked for.
4. The picture contains no unlit sample, and no larger one on the sampling grid is fully lit.
5. With the masks on, a white picture is equally bright all over, and nothing spills outside it.
6. Where projectors overlap, their alignment grids land on top of each other.
