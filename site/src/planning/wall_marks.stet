// Where a row's front edge meets the walls, which is where its string is held.
import ../geometry/plane { Coordinate, Rect }
import ../geometry/spans { Band }
import ./courtyard { millimetres }
import ./floor { Floor }

// `along` is the distance from the wall's first corner, and `x` is the mark's place in its row.
pub data WallMark { wall: Size, along: Int, x: Coordinate }

// Looking just behind the front edge passes over a wall that the edge lies along.
pub fn marks_beside(floor: Floor, carpet: Rect) -> (WallMark, WallMark) {
  y = carpet.top
  var marks = List<WallMark>()
  for index, wall in floor.outline.edges {
    if Band { front: y, back: y + 1 }.shadow(wall) is none { continue }
    share = F64(y - wall.from.y) / F64(wall.to.y - wall.from.y)
    marks.push(WallMark {
      wall: index,
      along: millimetres(share * wall.length()),
      x: wall.at(share).x,
    })
  }

  middle = carpet.middle().x
  left = marks.filter(mark => mark.x < middle).max_by(mark => mark.x)
  right = marks.filter(mark => mark.x > middle).min_by(mark => mark.x)
  (
    left else panic("a stretch is inside the walls"),
    right else panic("a stretch is inside the walls"),
  )
}
