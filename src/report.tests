// What the report says of a hall. Most of these tests read it from the real main.
import server/scenarios
import ./hall { Aim, Pillar, Position, Projector, Proportions }
import ./halls { borrowed, flat }
import ./main { dim_warning, expect_report, screen_place }

test "of two equal pictures beside a pillar's shadow, the left one is chosen" with scenarios {
  var described = halls.screen([borrowed("a", 0.0)])
  described.wall.top = 3.3
  described.pillars = [Pillar { x: 0.0, y: 3.0, diameter: 0.25 }]
  described.picture = Proportions { wide: 1, high: 1 }
  expect_report(Hall { ..described, sample_spacing: 0.1 }, """
    Picture:    1.70 m wide and 1.70 m high (1:1)
    Left edge:  0.00 m along the wall, which is 4.00 m long
    Lower edge: 1.30 m above the floor
    Brightness: 192.0 lux, limited by a
      a gives 100% of the light

    """)
}

test "a projector that hangs upside down has its image shifted downward" with scenarios {
  hung = Projector {
    ..borrowed("a", 0.0),
    position: Position { x: 0.0, y: 0.0, z: 3.63 },
    aim: Aim { roll: 180.0 },
    lens_shift: 0.5,
  }

  expect_report(Hall { ..flat([hung]), picture: Proportions { wide: 1, high: 1 } }, """
    Picture:    3.00 m wide and 3.00 m high (1:1)
    Left edge:  3.50 m along the wall, which is 10.00 m long
    Lower edge: 0.60 m above the floor
    Brightness: 192.0 lux, limited by a
      a gives 100% of the light

    """)
}

test "a picture of 3:1 fills the wall between two corners, though its samples just miss them"
    with scenarios {
  points = [(-1.5, 4.0), (-1.5, 6.0), (1.5, 6.0), (1.5, 4.0)]
  var described = halls.along(points, [borrowed("a", 0.0)])
  described.wall = hall.WallShape { ..described.wall, bottom: 1.5, top: 2.5 }
  expect_report(Hall { ..described, picture: Proportions { wide: 3, high: 1 } }, """
    Picture:    3.00 m wide and 1.00 m high (3:1)
    Left edge:  2.00 m along the wall, which is 7.00 m long
    Lower edge: 1.50 m above the floor
    Brightness: 192.0 lux, limited by a
      a gives 100% of the light

    """)
}

test "each thin shadow gets a warning of its own, from left to right" with scenarios {
  pillars = [-0.875, 0.375].map(x => Pillar { x, y: 5.0, diameter: 0.02 })
  described = Hall { ..halls.screen([borrowed("a", 0.0, 125.0)]), pillars, sample_spacing: 0.1 }
  expect_report(described, """
    {screen_place}
    Brightness: 8.0 lux, limited by a
      a gives 100% of the light
    Warning: a thin shadow falls or projectors only just meet 0.90 to 1.00 m along the wall, so a dark line may show.
    Overlap them more, or lower sample_spacing.
    Warning: a thin shadow falls or projectors only just meet 2.40 to 2.50 m along the wall, so a dark line may show.
    Overlap them more, or lower sample_spacing.
    {dim_warning}
    """)
}
