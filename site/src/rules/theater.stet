// The measurements of the theater. Places are in centimeters, and ribbon is in whole millimeters.
import ./vector { Vector, hanging }

pub const width = 1200.0
pub const height = 1080.0
pub const rigging = Vector { x: 600.0, y: 90.0 }
pub const floor = 960.0

// How far she can swing to either side before the curtains turn her back.
pub const wings = 470.0

// With this much ribbon above her, her toes touch the stage.
pub const headroom = 7850

// The rules judge a landing by the ribbon, so that has to agree with the stage that's painted. Her
// toes are 85 centimeters below her waist.
claim rigging.y + centimeters(headroom) + 85.0 == floor

// She has stopped "just above the stage" if the gap under her toes is no more than this.
pub const widest_gap = 500

pub fn centimeters(millimeters: Int) -> F64 { F64(millimeters) / 10.0 }

// Where the ribbon holds her, if `above` of it is out at this angle.
pub fn place_of(above: Int, angle: F64) -> Vector { rigging + hanging(angle) * centimeters(above) }
