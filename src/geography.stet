// The shape of the continent, which can be drawn at any size. Places run from (0, 0) in the
// northwest to (1, 1) in the southeast.
import ./lands { Land }

pub data Place { x: F64, y: F64 }

// A land is one or more round patches. Where patches overlap, the nearest wins.
data Patch { land: Land, x: F64, y: F64, radius: F64 }

// Each land's first patch is where its name goes.
const patches: List<Patch> = [
  Patch { land: :varn, x: 0.50, y: 0.18, radius: 0.17 },
  Patch { land: :varn, x: 0.38, y: 0.13, radius: 0.08 },
  Patch { land: :khard, x: 0.79, y: 0.22, radius: 0.18 },
  Patch { land: :khard, x: 0.91, y: 0.11, radius: 0.07 },
  Patch { land: :skerry, x: 0.14, y: 0.20, radius: 0.125 },
  Patch { land: :skerry, x: 0.05, y: 0.40, radius: 0.04 },
  Patch { land: :skerry, x: 0.25, y: 0.05, radius: 0.035 },
  Patch { land: :garth, x: 0.35, y: 0.45, radius: 0.13 },
  Patch { land: :wrenmoor, x: 0.60, y: 0.48, radius: 0.17 },
  Patch { land: :lowfen, x: 0.86, y: 0.52, radius: 0.13 },
  Patch { land: :elsmere, x: 0.19, y: 0.70, radius: 0.18 },
  Patch { land: :elsmere, x: 0.10, y: 0.88, radius: 0.08 },
  Patch { land: :ambry, x: 0.42, y: 0.75, radius: 0.16 },
  Patch { land: :sorrel, x: 0.62, y: 0.82, radius: 0.16 },
  Patch { land: :quill, x: 0.86, y: 0.78, radius: 0.125 },
]

pub fn center(land: Land) -> Place {
  patch = patches.first_where(each => each.land == land) else panic("every land has a patch")
  Place { x: patch.x, y: patch.y }
}

// Returns none for the sea.
pub fn land_at(place: Place) -> Land? {
  // Ripples make the coasts and borders ragged.
  x = place.x + 0.014 * (place.y * 23.0).sin() + 0.007 * (place.y * 57.0 + place.x * 31.0).sin()
  y = place.y + 0.016 * (place.x * 29.0).sin() + 0.008 * (place.x * 67.0 - place.y * 19.0).sin()
  var nearest: Land? = none, least = 1.0
  for patch in patches {
    distance = ((x - patch.x).powi(2) + (y - patch.y).powi(2)) / patch.radius.powi(2)
    if distance < least { (nearest, least) = (patch.land, distance) }
  }

  nearest
}

expect Land.all.all(land => land_at(center(land)) == land)
expect land_at(Place { x: 0.0, y: 0.0 }) is none
