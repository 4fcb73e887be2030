// The measurements that every drawing of the film shares. There are ten units to a millimeter, and
// y runs down from the top of the picture.
import ./curtain { Strip, strip_count }

pub const width = 360.0
pub const height = 240.0
pub const strip_height = height / F64(strip_count)

// The y of a level that's this many strips above the bottom of the film.
pub fn y_at(strips_up: F64) -> F64 { height - strips_up * strip_height }

pub fn top_of(strip: Strip) -> F64 { y_at(F64(strip + 1)) }
