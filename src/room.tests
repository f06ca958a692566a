import vectors { vec2 }
import ./halls

fn Room.point(self, along: F64, height: F64) -> WallPoint {
  WallPoint { spot: @wall.spot_at(along), height }
}

test "a projector's lumens are spread evenly over a flat screen that it faces" {
  room = Room(halls.flat([halls.straight("a", 0.0)]))
  point = room.point(each(3.1, 5.0, 6.9), each(0.6, 2.0))
  expect room.projectors[0].lux_on(point).is_near(100.0, 1e-9)
}

test "a pillar halfway to the wall casts a shadow twice its width" {
  room =
    Room(halls.flat([halls.straight("a", 0.0)], [hall.Pillar { x: 0.0, y: 3.0, diameter: 0.5 }]))
  projector = room.projectors[0]
  expect room.pixel_lighting(projector, room.point(each(4.51, 5.0, 5.49), 2.0)) is none
  expect room.pixel_lighting(projector, room.point(each(4.48, 5.52), 2.0)) is not none
  expect room.follow(projector, vec2(80.0, 60.0)) is :pillar
}

test "light that misses the wall or meets its back is lost" {
  var entry = halls.straight("a", 0.0)
  entry.aim = each(hall.Aim { turn: 60.0 }, hall.Aim { tilt: 30.0 }, hall.Aim { tilt: -90.0 })
  behind = hall.Projector {
    ..halls.straight("b", 0.0),
    position: hall.Position { x: 0.0, y: 12.0, z: 2.0 },
    aim: hall.Aim { turn: 180.0 },
  }

  room = Room(halls.flat([entry, behind]))
  for projector in room.projectors {
    expect room.follow(projector, vec2(80.0, 60.0)) is :lost
    expect room.pixel_lighting(projector, room.point(5.0, 2.0)) is none
  }
}

test "where a pixel lands is lit by that pixel" {
  room = Room(halls.small_example())
  projector = room.projectors[each(0..3)]
  var landed = 0
  for x in 0..projector.lens.pixels.width by 7 {
    for y in 0..projector.lens.pixels.height by 7 {
      pixel = vec2(F64(x) + 0.5, F64(y) + 0.5)
      :wall(point) = room.follow(projector, pixel) else continue
      again = room.point(point.spot.along, point.height)
      expect room.pixel_lighting(projector, again) is some(found)
        and (found - pixel).length() < 1e-6
      landed += 1
    }
  }

  expect landed > 500
}

test "the light of a projector that's switched off gets nowhere, and the other's still does" {
  room = Room(halls.flat([halls.straight("a", 0.0), halls.straight("b", 0.0)])).switched_off(0)
  [off, on] = room.projectors else panic("both keep their places")
  expect room.follow(off, vec2(80.0, 60.0)) is :off
  expect room.follow(on, vec2(80.0, 60.0)) is :wall(_)
  expect room.pixel_lighting(off, room.point(5.0, 2.0)) is none
  expect room.pixel_lighting(on, room.point(5.0, 2.0)) is not none
}
