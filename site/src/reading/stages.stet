// Reads whether a deal was won or lost. Any other stage is refused.
import unicode

pub type Stage = won | lost

// Reads "Won" or "Closed Lost", whatever its case, spacing and punctuation.
pub fn read_stage(cell: Str) -> Stage? {
  match unicode.split_where(cell, is_spacing_or_punctuation).join("").lower_ascii() {
    "won" | "closedwon" => :won
    "lost" | "closedlost" => :lost
    else => none
  }
}

// Outside ASCII, a symbol such as ❌ may change what a stage means.
fn is_spacing_or_punctuation(c: Char) -> Bool {
  if c <= '~' { return c is not 'a'..='z' | 'A'..='Z' | '0'..='9' }
  c.is_space() or unicode.is_default_ignorable(c) or unicode.category(c).label.starts_with("P")
}
