// Works out everything that the report and the pictures are drawn from.
import ./grid { Grid }
import ./hall { Hall }
import ./picture { Picture }
import ./room { Room }

pub data Plan { room: Room, picture: Picture }

pub fn Plan.new(hall: Hall) -> Plan {
  // The picture has the proportions that the hall's file asks for.
  claim if succeeds {
    rectangle = result.picture.rectangle
    rectangle.width > 0
      and rectangle.width * hall.picture.high == rectangle.height * hall.picture.wide
  }

  room = Room(hall)
  grid = Grid(room.wall, hall.picture, hall.sample_spacing)
  Plan { room, picture: picture.choose(room, grid) }
}
