// The styles that the screens share.
import extra/tui { Style }

pub const plain = Style {}
pub const heading = Style { bold: true }
pub const faint = Style { dim: true }
pub const good = Style { color: :green, bold: true }
pub const bad = Style { color: :red, bold: true }
pub const notice = Style { color: :yellow, bold: true }

pub const hull = Style {}
pub const panel = Style { color: :numbered(33) }
pub const visitor = Style { color: :numbered(170) }
pub const port = Style { color: :green, bold: true }
pub const guide = Style { color: :green, dim: true }
pub const craft = Style { color: :yellow, bold: true }
pub const forecast = Style { color: :cyan }
pub const trail = Style { color: :numbered(241) }
pub const approach = Style { color: :cyan }
pub const pulse = Style { color: :numbered(208), bold: true }
pub const burn = Style { color: :numbered(208) }
pub const ocean = Style { color: :numbered(25) }
pub const land = Style { color: :numbered(29) }
