// Makes up halls whose aisle has branches and things in it, for the walker.
import ./courtyard { Courtyard }
import ./sketches {
  aisle, at, barrier, exit_for, pillar, square_pillar, wide_hall, with_imam_ahead_of,
}

// These are centimetres, and a Shift is from the middle of the hall.
type Shift = Int where -250 <= it <= 250
pub type Width = Int where 80 <= it <= 400
pub type Thickness = Int where 10 <= it <= 120

type Solid =
  | round(Shift, Shift, Thickness)
  | square(Shift, Shift, Thickness)
  | screen(Shift, Shift, Shift, Shift)

pub data Clutter {
  width: Width,
  branches: [(Shift, Shift, Shift, Shift, Width); 2],
  solids: [Solid; 3],
  qibla: courtyard.Bearing,
  slide: Thickness,
  row_depth: courtyard.RowDepth,
}

pub fn Clutter.drawn(self) -> Courtyard {
  branches = @branches.map(((x1, y1, x2, y2, width)) => {
    aisle(500 + x1, 300 + y1, 500 + 2 * x2, 300 + y2 * 3 / 2, width / 2 + 40)
  })

  solids = @solids.map(solid => match solid {
    :round(x, y, width) => pillar(500 + x, 250 + y, width)
    :square(x, y, width) => square_pillar(500 + x, 250 + y, width)
    :screen(x1, y1, x2, y2) => barrier(500 + x1, 250 + y1, 500 + x2, 250 + y2)
  })

  items = (branches + solids).filter(item => wide_hall(120, [item]).problem() is none)
  sizes = courtyard.Sizes { row_depth: @row_depth }
  yard = Courtyard { ..wide_hall(@width, items), qibla: @qibla, slide: @slide * 10, sizes }
  with_imam_ahead_of(yard, at(500, 300), 600)
}

pub const back_door = at(500, 600)

// The men in the hall can't use this, so they have to walk on to the door at the back.
const side_door = exit_for([:women], 1000, 150)

pub fn with_side_door(yard: Courtyard) -> Courtyard {
  Courtyard { ..yard, items: yard.items + [side_door, aisle(500, 150, 1000, 150)] }
}
