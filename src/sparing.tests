import vectors { vec2 }
import ./frame
import ./hall { Hall, Pillar, Proportions }
import ./halls { Shape, borrowed, flat, straight }
import ./image { Image }
import ./mask
import ./model { Model }
import ./pattern
import ./photos
import ./plan { Plan }
import ./preview
import ./report
import ./seams

const needed = ", and stays on because the picture needs it"

fn asking(least_percent: LeastPercent, described: Hall) -> Hall {
  Hall { ..described, least_percent }
}

fn names_off(described: Hall) -> List<Text> {
  Plan(described).room.projectors.filter(projector => not projector.is_on).map(off => off.name)
}

// Projectors that all light the same samples, and so share by their lumens.
fn stacked(lumens: [F64]) -> Hall {
  flat(List.filled_by(lumens.size, at => straight("p{at}", 0.05, lumens[at])))
}

test "it goes by the percentage that's printed" {
  expect names_off(asking(5, stacked([955.1, 44.9]))) == ["p1"]
  expect names_off(asking(5, stacked([954.9, 45.1]))).is_empty()
  expect names_off(asking(1, stacked([999.0, 1.0]))) == ["p1"]
  expect names_off(asking(0, stacked([999.0, 1.0]))).is_empty()
}

test "they're judged together, though one would give enough once the other is off" {
  expect names_off(asking(10, stacked([92.0, 816.0, 92.0]))) == ["p0", "p2"]
}

test "the picture is as bright as those that stay on can make it, down to least_lux" {
  // The first has 100 lux, and the others 15 and 10.
  described = asking(20, stacked([1200.0, 180.0, 120.0]))
  for (least_lux, off, lux) in [
    (0.0, 2, 100.0),
    (100.0, 2, 100.0),
    (105.0, 1, 115.0),
    (120.0, 0, 125.0),
  ] {
    brighter = Hall { ..described, least_lux }
    expect names_off(brighter) == ["p1", "p2"].last_items(off).map(name => "{name}")
    expect Plan(brighter).blend.brightness.lux.is_near(lux, 1e-6)
  }
}

test "if all are weak, the first of equals go, and together they cost no more than a fifth" {
  expect names_off(asking(20, stacked([200.0; 6]))) == ["p0"]
  expect names_off(asking(20, stacked([200.0; 10]))) == ["p0", "p1"]
}

test "four fifths of the unrounded brightness is enough, even if a billionth is missing" {
  // These are 8 and twice 1 lux, so the last digits are far below what's printed.
  expect names_off(asking(20, stacked([96.0 * (1.0 - 4.5e-9), 12.0, 12.0]))) == ["p1", "p2"]
  expect names_off(asking(20, stacked([96.0 * (1.0 - 5.5e-9), 12.0, 12.0]))) == ["p1"]
}

test "a weak projector can still go after a weaker one had to stay" {
  // Only `edge` and `old` light the picture's right edge.
  projectors = [borrowed("a", -0.7), borrowed("edge", 4.2), borrowed("old", 0.0, 500.0)]
  expect names_off(asking(15, halls.screen(projectors))) == ["old"]
}

test "a row of weak projectors that each have a stretch of their own all stay on" {
  row = List.filled_by(7, at => hall.Projector {
    ..straight("p{at}", 1.3 * F64(at - 3)),
    throw_ratio: 4.0,
  })

  described = Hall { ..flat(row), picture: Proportions { wide: 10, high: 1 } }
  plan = Plan(described)
  expect every at in 0..7 { is_weak(percentage.of(plan.blend, at), 20) }
  expect report.describe_alone(described, Plan(asking(20, described)))
    == report.describe_alone(described, plan).replace("light\n", "light{needed}\n")
}

// The picture is a's whole image, and the weak ones light its shadow from the side.
fn shadowed(diameter: F64, weak: [hall.Projector]) -> Hall {
  var described = flat([straight("a", 0.05)] + weak, [Pillar { x: 0.05, y: 3.0, diameter }])
  described.wall.points = [-1.9, 2.0].map(x => hall.OutlinePoint { x, y: 6.0 })
  asking(20, described)
}

test "of two weak projectors that fill a pillar's shadow, the stronger stays on" {
  expect names_off(shadowed(0.1, [straight("b", 1.05, 60.0)])).is_empty()
  expect names_off(shadowed(0.1, [straight("b", 1.05, 60.0), straight("c", 1.05, 14.0)])) == ["c"]
  expect names_off(shadowed(0.1, [straight("b", 1.05, 14.0), straight("c", 1.05, 60.0)])) == ["b"]
}

test "a shadow between samples is warned of, once the projector that filled it is off" {
  described = shadowed(0.02, [straight("b", 1.05, 60.0)])
  (before, after) = (Plan(asking(0, described)), Plan(described))
  expect names_off(described) == ["b"]
  expect seams.find(before.room, before.picture).is_empty()
  expect seams.find(after.room, after.picture).size == 1
}

// The first projector's pattern, mask and frame, and both previews.
fn pictures_of(described: Hall) -> List<Image> {
  (plan, count, shown) = (Plan(described), described.projectors.size, photos.checkerboard(4, 3))
  patterns = List.filled_by(count, at => pattern.draw(plan, at))
  masks = List.filled_by(count, at => mask.draw(plan, at))
  frames = List.filled_by(count, at => frame.draw(plan, at, shown, 0))
  seen = preview.draw(described, plan, patterns, masks)
  [patterns[0], masks[0], frames[0], seen, preview.of_frames(described, plan, frames)]
}

test "the other's files and the previews are those of a hall without the projector" {
  set_time_limit(120s)
  expect pictures_of(asking(20, stacked([1200.0, 120.0]))) == pictures_of(stacked([1200.0]))
}

// The percentage in each projector's line of the report, or none if the line has none to give.
fn printed_percents(described: Hall, plan: Plan) -> List<Int?> {
  report.describe_alone(described, plan)
    .lines()[4..][..described.projectors.size]
    .map(line => { (try line.cut_text(" gives ").1).cut('%').0.to_int() })
}

// Whether the picture is lit, and has four fifths of the brightness that it had. In these halls
// a cell is 100 by 40 millimeters.
fn will_do(model: Model, plan: Plan, had: F64) -> Bool {
  lux = model.dimmest(plan.picture.corner(plan.room), vec2(100.0, 40.0), plan.picture.samples.side)
  lux > 0.0 and lux >= model.hall.least_lux and 5.0 * lux >= 4.0 * had
}

test "in crooked halls, just the weak ones that the model can do without are switched off" {
  set_time_limit(120s)
  var off_count = 0, needed_count = 0
  least_lux = each(0.0, 60.0)
  for shape in Shape.all {
    for seed in [2, 5] {
      var today = Hall { ..halls.odd(shape, seed), sample_spacing: 0.1, least_lux }
      today.projectors.push(hall.Projector { ..straight("left", -1.3, 500.0), throw_ratio: 1.0 })
      today.projectors.push(hall.Projector { ..straight("right", 0.7, 300.0), throw_ratio: 1.0 })
      (before, after) = (Plan(today), Plan(asking(20, today)))
      expect after.picture == before.picture

      is_on = after.room.projectors.map(projector => projector.is_on)
      on = List.filled_by(5, at => at).filter(at => is_on[at]).map(at => today.projectors[at])
      had = before.blend.brightness.lux
      expect will_do(Model(Hall { ..today, projectors: on }), after, had)
      lines = report.describe_alone(today, after).lines()[4..].map(line => "{line}")
      for at, percent in printed_percents(today, before) {
        is_under = percent is some(printed) and printed < 20
        expect lines[at].ends_with(needed) == (is_under and is_on[at])
        if not is_on[at] {
          expect is_under
          off_count += 1
        } else if is_under {
          rest = on.filter(projector => projector.name != today.projectors[at].name)
          expect not will_do(Model.cautious(Hall { ..today, projectors: rest }), after, had)
          needed_count += 1
        }
      }
    }
  }

  expect off_count >= 5 and needed_count >= 5
}
