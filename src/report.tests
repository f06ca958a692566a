// What the report says of a hall. Most of these tests read it from the real main.
import server/scenarios { CommandResult, run_command }
import ./hall { Aim, Pillar, Position, Projector, Proportions }
import ./halls {
  borrowed, flat, lone_projector, round_wall, square, straight, two_projectors, with_sliver,
}
import ./main { with_hall }

fn expect_report(described: Hall, report: Str) {
  with_hall(described, () => {
    expect run_command("hall.json out") == CommandResult { stdout: report }
  })
}

// The report of a run with no photos, into an empty folder.
pub fn describe_alone(described: Hall, plan: Plan) -> Text {
  describe(described, plan, Show { slides: [], old_frames: :harmless })
}

pub fn report_of(described: Hall) -> Text { describe_alone(described, Plan(described)) }

pub const square_place = """
  Picture:    2.90 m wide and 2.90 m high (1:1)
  Left edge:  3.50 m along the wall, which is 10.00 m long
  Lower edge: 0.60 m above the floor
  """

pub const square_light = "Brightness: 100.0 lux, limited by a\n  a gives 100% of the light"

pub const screen_place = """
  Picture:    4.00 m wide and 2.25 m high (16:9)
  Left edge:  0.00 m along the wall, which is 4.00 m long
  Lower edge: 1.00 m above the floor
  """

pub const dim_warning =
  "Warning: the picture is very dim. Set least_lux for a smaller, brighter one, or add light.\n"

// The picture's size and place

test "it says where the picture goes" with scenarios {
  expected = """
    Picture:    7.00 m wide and 2.80 m high (5:2)
    Left edge:  1.50 m along the wall, which is 10.00 m long
    Lower edge: 0.60 m above the floor
    Brightness: 100.0 lux, limited by a
      a gives 49% of the light
      b gives 51% of the light
      stray lights none of the picture, so check its position and aim

    """

  var described = two_projectors()
  described.projectors.push(straight("stray", 20.0))
  with_hall(described, () => {
    expect run_command("hall.json out") == CommandResult { stdout: expected }
  })
}

test "of two equal pictures beside a pillar's shadow, the left one is chosen" with scenarios {
  var described = halls.screen([borrowed("a", 0.0)])
  described.wall.top = 3.3
  described.pillars = [Pillar { x: 0.0, y: 3.0, diameter: 0.25 }]
  described.picture = Proportions { wide: 1, high: 1 }
  expect_report(Hall { ..described, sample_spacing: 0.1 }, """
    Picture:    1.70 m wide and 1.70 m high (1:1)
    Left edge:  0.00 m along the wall, which is 4.00 m long
    Lower edge: 1.30 m above the floor
    Brightness: 192.0 lux, limited by a
      a gives 100% of the light

    """)
}

test "a projector that hangs upside down has its image shifted downward" with scenarios {
  hung = Projector {
    ..borrowed("a", 0.0),
    position: Position { x: 0.0, y: 0.0, z: 3.63 },
    aim: Aim { roll: 180.0 },
    lens_shift: 0.5,
  }

  expect_report(Hall { ..flat([hung]), picture: Proportions { wide: 1, high: 1 } }, """
    Picture:    3.00 m wide and 3.00 m high (1:1)
    Left edge:  3.50 m along the wall, which is 10.00 m long
    Lower edge: 0.60 m above the floor
    Brightness: 192.0 lux, limited by a
      a gives 100% of the light

    """)
}

fn between_side_walls(projector: Projector) -> Hall {
  halls.along([(-2.0, 4.0), (-2.0, 6.0), (2.0, 6.0), (2.0, 4.0)], [projector])
}

const front_wall_place = """
  Picture:    4.00 m wide and 2.25 m high (16:9)
  Left edge:  2.00 m along the wall, which is 8.00 m long
  Lower edge: 1.00 m above the floor
  """

test "side walls don't dim or shrink a picture that's just on the front wall" {
  described = Hall { ..between_side_walls(borrowed("a", 0.0)), least_lux: each(0.0, 100.0) }
  expect report_of(described)
    == "{front_wall_place}\nBrightness: 192.0 lux, limited by a\n  a gives 100% of the light\n"
}

test "a picture between side walls is as bright from the left as from the right" {
  (x, turn) = each((-1.5, 12.0), (1.5, -12.0))
  turned = Projector { ..borrowed("a", x), aim: Aim { turn }, throw_ratio: 1.1 }
  expect report_of(between_side_walls(turned))
    == "{front_wall_place}\nBrightness: 121.4 lux, limited by a\n  a gives 100% of the light\n"
}

test "a picture of 3:1 fills the wall between two corners, though its samples just miss them"
    with scenarios {
  points = [(-1.5, 4.0), (-1.5, 6.0), (1.5, 6.0), (1.5, 4.0)]
  var described = halls.along(points, [borrowed("a", 0.0)])
  described.wall = hall.WallShape { ..described.wall, bottom: 1.5, top: 2.5 }
  expect_report(Hall { ..described, picture: Proportions { wide: 3, high: 1 } }, """
    Picture:    3.00 m wide and 1.00 m high (3:1)
    Left edge:  2.00 m along the wall, which is 7.00 m long
    Lower edge: 1.50 m above the floor
    Brightness: 192.0 lux, limited by a
      a gives 100% of the light

    """)
}

// Its brightness

test "the brightness that it prints is never more than the projectors have" with scenarios {
  // 1,199.6 lumens on 12 square meters are 99.97 lux.
  with_hall(flat([straight("stray", 20.0), straight("a", 0.05, 1199.6)]), () => {
    expect run_command("hall.json out").stdout.contains("Brightness: 99.9 lux, limited by a\n")
  })
}

test "it's limited by the projector that puts the most light on the dimmest sample" with scenarios {
  // The near one is listed first, and is the brighter at the bottom of the picture.
  near = Projector {
    ..straight("near", 0.0),
    position: Position { x: 0.0, y: 4.5, z: 0.5 },
    aim: Aim { tilt: 40.0 },
    throw_ratio: 0.4,
  }

  points: List<hall.OutlinePoint> = [-1.0, 1.0].map(x => hall.OutlinePoint { x, y: 6.0 })
  var described = square([straight("far", 0.05)])
  described.projectors.insert(0, near)
  described.wall = hall.WallShape { points, bottom: 1.0, top: 3.0 }
  expect_report(described, """
    Picture:    2.00 m wide and 2.00 m high (1:1)
    Left edge:  0.00 m along the wall, which is 2.00 m long
    Lower edge: 1.00 m above the floor
    Brightness: 118.3 lux, limited by far
      near gives 31% of the light
      far gives 69% of the light

    """)
}

test "least_lux trades width for brightness, and isn't what the picture is turned down to"
    with scenarios {
  expect_report(round_wall(least_lux: each(30.0, 32.5)), """
    Picture:    5.46 m wide and 1.82 m high (3:1)
    Left edge:  1.98 m along the wall, which is 9.42 m long
    Lower edge: 1.08 m above the floor
    Brightness: 32.5 lux, limited by a
      a gives 100% of the light

    """)
}

test "projectors that are too weak alone make up least_lux together" with scenarios {
  expect_report(square([straight("a", -0.85, 840.0), straight("b", 0.85, 600.0)], 100.0), """
    Picture:    2.20 m wide and 2.20 m high (1:1)
    Left edge:  3.90 m along the wall, which is 10.00 m long
    Lower edge: 0.90 m above the floor
    Brightness: 120.0 lux, limited by a
      a gives 58% of the light
      b gives 42% of the light

    """)
}

test "a projector that has just least_lux lights its whole image" with scenarios {
  expect_report(lone_projector(least_lux: 100.0), """
    {square_place}
    Brightness: 100.0 lux, limited by a
      a gives 100% of the light

    """)
}

test "a projector that has under a hundredth of the light still takes its share" with scenarios {
  pair = [straight("a", 0.05, 1190.4), straight("b", 0.05, 9.6)]
  expect_report(square(pair, least_lux: each(0.0, 100.0)), """
    {square_place}
    Brightness: 100.0 lux, limited by a
      a gives 99% of the light
      b gives 1% of the light

    """)
}

// Projectors that are switched off, or needed

test "a projector that would give under least_percent is switched off" with scenarios {
  expect_report(with_sliver(5), """
    {square_place}
    Brightness: 100.0 lux, limited by a
      a gives 100% of the light
      b is switched off, since it would give under 5% of the light

    """)
}

test "a projector that's printed as giving just least_percent stays on" with scenarios {
  expect_report(with_sliver(each(0, 1)), """
    {square_place}
    Brightness: 100.0 lux, limited by a
      a gives 99% of the light
      b gives 1% of the light

    """)
}

test "the lines of the projectors that stay on say what they give then" with scenarios {
  projectors = [
    straight("c", -3.25),
    straight("a", 0.05),
    straight("d", 0.05, 400.0),
    straight("b", 3.15),
  ]
  expect_report(Hall { ..square(projectors), least_percent: 20 }, """
    {square_place}
    Brightness: 133.3 lux, limited by a
      c is switched off, since it would give under 20% of the light
      a gives 75% of the light
      d gives 25% of the light
      b is switched off, since it would give under 20% of the light

    """)
}

test "a projector that lights none of the picture isn't switched off" with scenarios {
  var described = with_sliver(2)
  backward = Projector { ..straight("e", 0.0), aim: Aim { turn: 180.0 } }
  described.projectors.insert(1, backward)
  expect_report(described, """
    {square_place}
    Brightness: 100.0 lux, limited by a
      a gives 100% of the light
      e lights none of the picture, so check its position and aim
      b is switched off, since it would give under 2% of the light

    """)
}

test "the example at 16:9 does without its left projector" {
  picture = Proportions { wide: 16, high: 9 }
  expect report_of(Hall { ..hall.parse(halls.example_source), picture, least_percent: 5 }) == """
    Picture:    5.90 m wide and 3.32 m high (16:9)
    Left edge:  4.14 m along the wall, which is 10.59 m long
    Lower edge: 0.61 m above the floor
    Brightness: 115.0 lux, limited by right
      left is switched off, since it would give under 5% of the light
      middle gives 45% of the light
      right gives 55% of the light

    """
}

test "a weak projector stays on if it alone lights an edge of the picture" with scenarios {
  projectors = [straight("a", 0.05), straight("b", 0.25, 120.0)]
  wide = Hall { ..square(projectors), picture: Proportions { wide: 2, high: 1 } }
  expect report_of(wide).contains("  b gives 16% of the light\n")
  needed = "16% of the light, and stays on because the picture needs it"
  expect_report(
    Hall { ..wide, least_percent: 20 },
    report_of(wide).replace("16% of the light", needed),
  )
}

test "the example needs its left projector, even if that's under least_percent" {
  expect report_of(Hall { ..hall.parse(halls.example_source), least_percent: 15 }) == """
    Picture:    8.90 m wide and 2.97 m high (3:1)
    Left edge:  1.34 m along the wall, which is 10.59 m long
    Lower edge: 0.78 m above the floor
    Brightness: 117.2 lux, limited by right
      left gives 14% of the light, and stays on because the picture needs it
      middle gives 46% of the light
      right gives 39% of the light

    """
}

test "a weak projector stays on if an edge of the picture would be dim without it" {
  projectors = [borrowed("a", -0.7), borrowed("edge", 4.2), borrowed("old", 0.0, 500.0)]
  expect report_of(Hall { ..halls.screen(projectors), least_percent: 10 }) == """
    {screen_place}
    Brightness: 224.0 lux, limited by a
      a gives 80% of the light
      edge gives 6% of the light, and stays on because the picture needs it
      old gives 14% of the light

    """
}

test "weak projectors go until just four fifths is left, and one that stays says what it gives then" {
  stack = [("c", 360.0), ("a", 2040.0), ("d", 300.0), ("e", 300.0)]
  projectors = stack.map(((name, lumens)) => borrowed(name, 0.0, lumens))
  expect report_of(Hall { ..halls.screen(projectors), least_percent: 15 }) == """
    {screen_place}
    Brightness: 153.6 lux, limited by a
      c gives 15% of the light, and stays on because the picture needs it
      a gives 85% of the light
      d is switched off, since it would give under 15% of the light
      e is switched off, since it would give under 15% of the light

    """
}

// Warnings

test "it warns of a gap that the samples miss" with scenarios {
  projectors: hall.Projectors = [straight("a", -1.97), straight("b", 2.07)]
  with_hall(Hall { ..two_projectors(), projectors }, () => {
    expect run_command("hall.json out").stdout
      .contains("only just meet 5.00 to 5.10 m along the wall")
  })
}

test "it warns of a shadow that the samples miss" with scenarios {
  // The pole's shadow runs from 5.03 to 5.07 meters along the wall.
  with_hall(flat([straight("a", 0.05)], [Pillar { x: 0.05, y: 5.0, diameter: 0.03 }]), () => {
    expect run_command("hall.json out").stdout
      .contains("5.00 to 5.10 m along the wall, so a dark line may show")
  })
}

test "each thin shadow gets a warning of its own, from left to right" with scenarios {
  pillars = [-0.875, 0.375].map(x => Pillar { x, y: 5.0, diameter: 0.02 })
  described = Hall { ..halls.screen([borrowed("a", 0.0, 125.0)]), pillars, sample_spacing: 0.1 }
  expect_report(described, """
    {screen_place}
    Brightness: 8.0 lux, limited by a
      a gives 100% of the light
    Warning: a thin shadow falls or projectors only just meet 0.90 to 1.00 m along the wall, so a dark line may show.
    Overlap them more, or lower sample_spacing.
    Warning: a thin shadow falls or projectors only just meet 2.40 to 2.50 m along the wall, so a dark line may show.
    Overlap them more, or lower sample_spacing.
    {dim_warning}
    """)
}

test "it warns of a very dim picture" with scenarios {
  expect_report(round_wall(), """
    Picture:    7.02 m wide and 2.34 m high (3:1)
    Left edge:  1.20 m along the wall, which is 9.42 m long
    Lower edge: 0.82 m above the floor
    Brightness: 1.4 lux, limited by a
      a gives 100% of the light
    {dim_warning}
    """)
}

test "a picture is very dim if it's printed as under 10.0 lux, and least_lux is 0" {
  // The image covers 12 square meters, so the first falls short of 10 lux only by a rounding.
  (enough, short) =
    (flat([straight("a", 0.05, 119.999_999_999)]), flat([straight("a", 0.05, 119.9)]))
  expect report_of(enough).ends_with("10.0 lux, limited by a\n  a gives 100% of the light\n")
  expect report_of(short)
    .ends_with("9.9 lux, limited by a\n  a gives 100% of the light\n{dim_warning}")
  expect report_of(Hall { ..short, least_lux: 0.001 }) + dim_warning == report_of(short)
}

test "the warning of a dim picture comes after those of shadows" {
  pole = Pillar { x: 0.05, y: 5.0, diameter: 0.03 }
  expect report_of(flat([straight("a", 0.05, 60.0)], [pole]))
    .ends_with("or lower sample_spacing.\n{dim_warning}")
}
