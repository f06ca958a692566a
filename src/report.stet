// What the command prints: enough to mark the picture's place on the wall with tape.
import ./hall { Hall }
import ./percentage
import ./plan { Plan }
import ./seams
import ./show { Show, Slide }

// A picture that's printed with fewer lux than this is warned of, unless the hall has a least_lux.
const dim_lux = 10.0

pub fn describe(hall: Hall, plan: Plan, saved: Show) -> Text {
  claim result.contains(
    "limited by {plan.room.projectors[plan.blend.brightness.limited_by].name}\n"
  )

  (corner, size) = (plan.picture.corner(plan.room), plan.picture.size())
  proportions = plan.picture.grid.proportions
  brightness = plan.blend.brightness
  lux = rounded_down(brightness.lux)
  var text = """
    Picture:    {size.x.to_fixed(2)} m wide and {size.y.to_fixed(2)} m high ({proportions.wide}:{proportions.high})
    Left edge:  {corner.x.to_fixed(2)} m along the wall, which is {plan.room.wall.length.to_fixed(2)} m long
    Lower edge: {corner.y.to_fixed(2)} m above the floor
    Brightness: {lux.to_fixed(1)} lux, limited by {plan.room.projectors[brightness.limited_by].name}

    """

  for at, projector in plan.room.projectors {
    text.add("  {projector.name} {contribution(hall, plan, at)}\n")
  }

  text.add(show_lines(plan, saved))

  for seam in seams.find(plan.room, plan.picture) {
    invariant text.contains("limited by {plan.room.projectors[brightness.limited_by].name}\n")

    text.add("""
      Warning: a thin shadow falls or projectors only just meet {seam.from.to_fixed(2)} to {seam.to.to_fixed(2)} m along the wall, so a dark line may show.
      Overlap them more, or lower sample_spacing.

      """)
  }

  if hall.least_lux == 0.0 and lux < dim_lux {
    text.add(
      "Warning: the picture is very dim. Set least_lux for a smaller, brighter one, or add light.\n"
    )
  }

  text
}

fn show_lines(plan: Plan, saved: Show) -> Text {
  var text = ""
  for at, slide in saved.slides { text.add(slide_line(plan, at + 1, slide)) }

  match saved.old_frames {
    :harmless => {}
    :past_last_slide => {
      last = show.label(saved.slides.size)
      text.add("Warning: frames after {last} are left from an earlier show, so delete them.\n")
    }
    :may_need(names) => for name in names {
      text.add(
        "Warning: frames from an earlier show may need {name}, so make the show again before you unplug it.\n"
      )
    }
  }

  text
}

fn slide_line(plan: Plan, number: Int, slide: Slide) -> Text {
  shown = plan.picture.size() * slide.placement.shown()
  size = "{shown.x.to_fixed(2)} m wide and {shown.y.to_fixed(2)} m high"
  cut_off = "{slide.placement.percent_cut_off()}% cut off"
  "Photo {show.label(number)}:  {size}, {cut_off}, from {slide.name}\n"
}

// To a tenth of a lux. Rounding up would promise light that the projectors don't have.
fn rounded_down(lux: F64) -> F64 {
  claim if 0.0 <= lux <= 1e12 { lux - 0.101 <= result <= lux * (1.0 + 1e-9) + 1e-12 }

  // The optics may work out an exact 100 as 99.999999999999.
  (lux * 10.000_000_001).floor() / 10.0
}

fn contribution(hall: Hall, plan: Plan, projector: Int) -> Text {
  claim result.starts_with("is switched off") == not plan.room.projectors[projector].is_on

  if not plan.room.projectors[projector].is_on {
    return "is switched off, since it would give under {hall.least_percent}% of the light"
  }

  percent = percentage.of(plan.blend, projector)
  if plan.weak.has(projector) {
    // No share at all is 0%, for one that's known to light the picture.
    return "gives {percent else 0}% of the light, and stays on because the picture needs it"
  }

  given = percent else return "lights none of the picture, so check its position and aim"
  "gives {given}% of the light"
}
