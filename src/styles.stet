// A mistake is underlined as well as red, so that it shows without color.
import extra/tui { Style }

pub const muted = Style { dim: true }
pub const strong = Style { bold: true }
pub const good = Style { color: :green }
pub const bad = Style { color: :red, bold: true, underline: true }
pub const accent = Style { color: :cyan, bold: true }
pub const warning = Style { color: :yellow }
