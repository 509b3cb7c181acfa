// How lengths, corners and things are written, the same on the page and on paper.
import ./courtyard { Courtyard, Group, Item, millimetres }

// A length in metres, to the nearest centimetre, such as "4.20".
pub fn metres(length: Int) -> Text {
  centimetres = (length.abs() + 5) / 10
  sign = if length < 0 and centimetres > 0 { "−" } else { "" }
  "{sign}{centimetres / 100}.{(centimetres % 100).zero_pad(2)}"
}

pub fn distance(length: F64) -> Text { "{metres(millimetres(length))} m" }

pub fn degrees(bearing: courtyard.Bearing) -> Text { "{bearing / 10}.{bearing % 10}°" }

pub fn places(count: Int) -> Text { count.with_noun("place", "places") }

// A to Z, and then AA, AB and so on.
pub fn letters(index: Size) -> Text {
  last = "{Char(u8('A' + index % 26))}"
  if index < 26 { last } else { letters(index / 26 - 1) + last }
}

fn kind(item: Item) -> Str {
  match item {
    :door(_) => "Door"
    :pillar(_) => "Pillar"
    :barrier(_) => "Barrier"
    :aisle(_) => "Aisle"
    :area(area) => area.group.area_label
  }
}

// Things of each kind are numbered in the order that they were drawn, as in "Door 2".
pub fn item_name(yard: Courtyard, index: Size) -> Text {
  name = kind(yard.items[index])
  "{name} {yard.items[..index].count(item => kind(item) == name) + 1}"
}

// An exit that isn't for all has its groups, as in "Door 2 (women and chairs)".
pub fn door_label(yard: Courtyard, index: Size) -> Text {
  name = item_name(yard, index)
  :door(door) = yard.items[index] else panic("it's a door")
  if not door.is_exit or door.ticks.is_for_all() { return name }
  groups = Group.all.reversed().filter(group => door.ticks.has(group))
  "{name} ({groups.map(group => group.name).join(" and ")})"
}

expect [metres(4200), metres(1234), metres(995), metres(-50), metres(-4)]
  == ["4.20", "1.23", "1.00", "−0.05", "0.00"]

expect [letters(0), letters(25), letters(26), letters(53)] == ["A", "Z", "AA", "BB"]
expect degrees(2951) == "295.1°"
