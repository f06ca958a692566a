import vectors { vec2 }
import ./hall { Aim, Hall, Projector, Proportions }
import ./halls { flat, straight }
import ./model { Model }
import ./plan { Plan }

fn seams_between(left: Projector, right: Projector) -> List<(F64, F64)> {
  plan = Plan(Hall { ..flat([left, right]), picture: Proportions { wide: 4, high: 1 } })
  find(plan.room, plan.picture).map(seam => (seam.from.round_to(6), seam.to.round_to(6)))
}

test "a gap between two samples is found" {
  expect seams_between(straight("a", -1.97), straight("b", 2.07)) == [(5.0, 5.1)]
}

test "an overlap of one sample is enough" {
  expect seams_between(straight("a", -1.97), straight("b", 1.97)).is_empty()
}

test "a gap between two rows of samples is found" {
  // One image ends 2.01 meters above the floor, and the other begins at 2.05.
  var lower = Projector { ..straight("a", 0.02), throw_ratio: 3.0 }
  var upper = Projector { ..lower, name: "b" }
  (lower.position.z, upper.position.z) = (1.26, 2.8)
  plan = Plan(Hall { ..flat([lower, upper]), picture: Proportions { wide: 1, high: 2 } })
  expect find(plan.room, plan.picture).map(seam => (seam.to - seam.from).round_to(6)) == [1.45]
}

test "a slanting seam is one stretch" {
  roll = Aim { roll: 6.0 }
  left = Projector { ..straight("a", -1.96), aim: roll }
  right = Projector { ..straight("b", 2.06), aim: roll }
  expect seams_between(left, right) == [(4.9, 5.2)]
}

type Place = Int where -1500 <= it <= 1500
type Thickness = Int where 5 <= it <= 60

test "every dark line that a pole or a step leaves is warned of, and nothing else" (
  pole_x: Place,
  step_x: Place,
  diameter: Thickness,
  depth: Thickness,
) {
  pole = hall.Pillar { x: F64(pole_x) / 1000.0, y: 5.0, diameter: F64(diameter) / 1000.0 }
  var described = flat([straight("a", 0.0503)], [pole])
  (step, back) = (F64(step_x) / 1000.0, 6.0 + F64(depth) / 1000.0)
  described.wall.points = [(-5.0, 6.0), (step, 6.0), (step, back), (5.0, back)].map(
    ((x, y)) => hall.OutlinePoint { x, y }
  )
  plan = Plan(described)
  (warned, left) = (find(plan.room, plan.picture), plan.picture.corner(plan.room).x)

  places = List.filled_by(8000, at => left + plan.picture.size().x * (F64(at) + 0.5) / 8000.0)
  (model, cautious) = (Model(described), Model.cautious(described))
  for along in places {
    if model.light(described.projectors[0], vec2(along, 2.0)) is none {
      expect warned.any(seam => seam.from <= along <= seam.to)
    }
  }

  for seam in warned {
    expect places.any(along => {
      seam.from <= along <= seam.to
        and cautious.light(described.projectors[0], vec2(along, 2.0)) is none
    })
  }
}
