import extra/tui { Style }

// For what should draw less attention than the post that's being read.
pub const quiet = Style { dim: true }
