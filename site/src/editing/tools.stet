// The drawing tools, and what each adds to a courtyard.
import ../geometry/plane { Point, Rect, Segment }
import ../planning/courtyard { Aisle, Area, Barrier, Courtyard, Door, Group, Item, Pillar }
import ./grips
import ./parts
import ./snapping { Purpose }

// A tool takes one point, the two ends of a line, or the corners of an outline.
pub type Stroke = point | line | outline

pub table Tool | label: Str | stroke: Stroke | purpose: Purpose | subject: Str {
  walls        | "Walls"    | :outline       | :wall            | "new walls, in place of these"
  door         | "Door"     | :point         | :spot            | "a door in the nearest wall"
  pillar       | "Pillar"   | :point         | :spot            | "a pillar, a tree or a fountain"
  barrier      | "Barrier"  | :line          | :wall            | "an inner wall, a screen or a planter"
  aisle        | "Aisle"    | :line          | :aisle           | "an aisle that joins a door or another aisle"
  men          | "Men"      | :outline       | :area            | "an area for men"
  women        | "Women"    | :outline       | :area            | "an area for women"
  chairs       | "Chairs"   | :outline       | :area            | "an area for people using chairs"
  imam         | "Imam"     | :point         | :spot            | "the imam"
}

pub fn Tool.drawn(self, yard: Courtyard, points: [Point]) -> Courtyard {
  if self == :walls { return parts.with_walls_replaced(yard, points) }
  if self == :imam { return Courtyard { ..yard, imam: points[0] } }
  item = @item(yard, points) else panic("every other tool draws an item")

  // A double click shouldn't leave one pillar hidden under another.
  if yard.items.has(item) { yard } else { Courtyard { ..yard, items: yard.items + [item] } }
}

// It's none for the tools that change the walls and the imam.
pub fn Tool.item(self, yard: Courtyard, points: [Point]) -> Item? {
  match self {
    :walls | :imam => none
    :door => :door(Door { at: grips.door_near(yard, points[0], Door { at: points[0] }.width) })
    :pillar => :pillar(next_pillar(yard, points[0]))
    :barrier => :barrier(Barrier { line: Segment(points[0], points[1]) })
    :aisle => :aisle(Aisle { line: Segment(points[0], points[1]) })
    :men => area(:men, points)
    :women => area(:women, points)
    :chairs => area(:chairs, points)
  }
}

fn area(group: Group, corners: [Point]) -> Item { :area(Area { group, corners }) }

// Pillars come in colonnades, so a new one is like the last.
fn next_pillar(yard: Courtyard, at: Point) -> Pillar {
  for _, item in reverse yard.items {
    if item is :pillar(last) { return Pillar { ..last, at } }
  }

  Pillar { at }
}

// The points of a drag: the ends of a line, or the corners of a rectangle.
pub fn Tool.dragged(self, from: Point, to: Point) -> List<Point> {
  if @stroke == :outline { Rect.around([from, to]).corners() } else { [from, to] }
}

// Points to start from, for someone who would rather type measurements than draw.
pub fn Tool.starting_points(self, yard: Courtyard) -> List<Point> {
  middle = Rect.around(yard.corners).middle()
  match @stroke {
    :point => [middle]
    :line => [Point(middle.x, middle.y - 1500), Point(middle.x, middle.y + 1500)]
    :outline => yard.corners
  }
}
