// Finds the noise within a line of a body that isn't JSON. A line is made of marks, and of words,
// which are runs of any other bytes. A piece is one mark or one word.

const marks = ascii_set(" \t<>\"',;&|\{\}[]()")

// Returns whether the old lines differ only in some words, and the new line has some word in each
// of those places and is the same everywhere else.
pub fn fits(first: [u8], new: [u8], second: [u8]) -> Bool {
  find_misfit(first, new, second) is none
}

// Returns how many bytes at the start of `first` and of `new` differ only by noise, in whole
// pieces.
pub fn agreed_sizes(first: [u8], new: [u8], second: [u8]) -> (Size, Size) {
  // If the old lines differ in more than their words, then none of their words is noise.
  if not fits(first, first, second) { return (0, 0) }
  find_misfit(first, new, second) else (first.size, new.size)
}

// Returns where the first piece that doesn't fit begins, in `first` and in `new`.
fn find_misfit(first: [u8], new: [u8], second: [u8]) -> (Size, Size)? {
  var in_first = 0, in_new = 0, in_second = 0
  loop {
    (a, n, b) = (piece_at(first, in_first), piece_at(new, in_new), piece_at(second, in_second))
    is_allowed = if a == b { n == a } else { is_word(a) and is_word(b) and is_word(n) }
    if not is_allowed { return (in_first, in_new) }
    if a.is_empty() { return none }
    in_first += a.size
    in_new += n.size
    in_second += b.size
  }
}

// This is empty at the end of the line.
fn piece_at(line: [u8], start: Int) -> [u8] {
  rest = line[start..]
  match rest.find_in(marks) {
    none => rest
    some(0) => rest[..1]
    some(end) => rest[..end]
  }
}

fn is_word(piece: [u8]) -> Bool { piece.first() is some(byte) and not marks.has(byte) }
