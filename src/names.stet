// The name of a shape, a color, a motif or a glaze batch. There's only one way to spell each, so
// that "Green" and "green " can't become two colors with a glaze batch apiece.
pub type Name = Text
  where 1 <= it.size <= 40 and it.bytes.all(byte => byte is 'a'..='z' | '0'..='9' | '-'),
    "must be 1 to 40 lower-case letters, digits or hyphens"
