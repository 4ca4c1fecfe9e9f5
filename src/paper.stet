// A sheet of A4. Lengths on every page are in tenths of a millimeter.
pub const width = 2100
pub const height = 2970
pub const margin = 140
pub const line_width = width - 2 * margin
