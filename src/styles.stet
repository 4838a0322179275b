// The styles that several parts of the screen share.
import extra/tui { Style }

pub const bold = Style { bold: true }
pub const muted = Style { dim: true }

// For a broken rule, a shortage or a refused answer.
pub const problem = Style { color: :red }

// For a problem that has to catch the eye, as in a grid full of colors.
pub const alarm = Style { color: :red, bold: true }
