// Helpers for drawing a slab as a row or a pile of pieces.

const spines: List<Literal> = ["#b8483e", "#3f7f86", "#d9a441", "#5b5ea6", "#6f8f4f", "#c9703f"]

pub fn spine_color(number: Int) -> Literal { spines[number.floor_mod(spines.size)] }

// How many pieces of about this size fill a length.
pub fn pieces(length: F64, size: F64) -> Int { (length / size).round().to_int_clamped(1, 200) }
