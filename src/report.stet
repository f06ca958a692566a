// What the command prints: enough to mark the picture's place on the wall with tape.
import ./plan { Plan }

pub fn describe(plan: Plan) -> Text {
  (corner, size) = (plan.picture.corner(plan.room), plan.picture.size())
  proportions = plan.picture.grid.proportions
  """
    Picture:    {size.x.to_fixed(2)} m wide and {size.y.to_fixed(2)} m high ({proportions.wide}:{proportions.high})
    Left edge:  {corner.x.to_fixed(2)} m along the wall, which is {plan.room.wall.length.to_fixed(2)} m long
    Lower edge: {corner.y.to_fixed(2)} m above the floor

    """
}
