// Works out the prayer direction from a place on the map.
import ./courtyard { Bearing }

const kaaba_latitude = 21.4225
const kaaba_longitude = 39.8262

pub table Axis | label: Str  | allowed: Str {
  latitude     | "Latitude"  | "a latitude between -90 and 90"
  longitude    | "Longitude" | "a longitude from -180 to 180"
}

pub fn Axis.allows(self, degrees: F64) -> Bool {
  match self {
    :latitude => degrees.abs() < 90.0
    :longitude => degrees.abs() <= 180.0
  }
}

// The bearing from true north of the shortest way to the Kaaba. It's none for a place that isn't on
// the map, and where no one way is the shortest: at a pole, the Kaaba, or the far side of the
// Earth.
pub fn from_place(latitude: F64, longitude: F64) -> Bearing? {
  if not (Axis.latitude.allows(latitude) and Axis.longitude.allows(longitude)) { return none }
  (here, there) = (latitude.to_radians(), kaaba_latitude.to_radians())
  apart = (kaaba_longitude - longitude).to_radians()
  east = apart.sin() * there.cos()
  north = here.cos() * there.sin() - here.sin() * there.cos() * apart.cos()
  if east.hypot(north) < 0.00001 { return none }
  courtyard.bearing(east.atan2(north).to_degrees())
}

// These are Jakarta, London and New York, and then a place that's due north of Mecca.
expect from_place(-6.1754, 106.8272) == 2951
expect from_place(51.5074, -0.1278) == 1190
expect from_place(40.7128, -74.006) == 585
expect from_place(50.0, 39.8262) == 1800
expect from_place(21.4225, 39.8262) is none
expect from_place(106.8, -6.2) is none
