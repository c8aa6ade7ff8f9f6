// Finds the noise within a line of a body that isn't JSON. A line is made of marks, and of words,
// which are runs of any other bytes. A piece is one mark or one word.

const marks = ascii_set(" \t<>\"',;&|\{\}[]()")

// The old lines differ only in some words, and the new line has some word in each of those places
// and is the same everywhere else.
pub spec fn only_words_vary(first: [u8], new: [u8], second: [u8]) -> Bool {
  pieces_fit(pieces(first), pieces(new), pieces(second))
}

// No byte falls between two pieces, so a line that held steady can't change at all.
pub proof fn steady_line_is_kept(steady: [u8], new: [u8]) {
  claim if only_words_vary(steady, new, steady) { new == steady }
  decreases steady.size

  if not steady.is_empty() {
    steady_line_is_kept(steady[piece_size(steady)..], new[piece_size(new)..])
  }
}

spec fn pieces_fit(first: [[u8]], new: [[u8]], second: [[u8]]) -> Bool {
  new.size == first.size and second.size == first.size and every at in 0..first.size {
    if first[at] == second[at] {
      new[at] == first[at]
    } else {
      has_no_mark(first[at]) and has_no_mark(new[at]) and has_no_mark(second[at])
    }
  }
}

spec fn pieces(line: [u8]) -> [[u8]] {
  decreases line.size

  if line.is_empty() { return [] }
  [line[..piece_size(line)]] + pieces(line[piece_size(line)..])
}

spec fn piece_size(line: [u8]) -> Int {
  max(line.find_where(byte => is_mark(byte)) else line.size, min(line.size, 1))
}

spec fn has_no_mark(piece: [u8]) -> Bool {
  every byte in piece { not is_mark(byte) }
}

spec fn is_mark(byte: u8) -> Bool {
  byte is ' ' | '\t' | '<' | '>' | '"' | '\'' | ',' | ';' | '&' | '|'
    or byte is '{' | '}' | '[' | ']' | '(' | ')'
}

pub fn fits(first: [u8], new: [u8], second: [u8]) -> Bool {
  claim result == only_words_vary(first, new, second)

  find_misfit(first, new, second) is none
}

// Returns how many bytes at the start of `first` and of `new` differ only by noise, in whole
// pieces.
pub fn agreed_sizes(first: [u8], new: [u8], second: [u8]) -> (Size, Size) {
  // If the old lines differ in more than their words, then none of their words is noise.
  if not fits(first, first, second) { return (0, 0) }
  find_misfit(first, new, second) else (first.size, new.size)
}

// Returns where the first piece that doesn't fit begins, in `first` and in `new`.
fn find_misfit(first: [u8], new: [u8], second: [u8]) -> (Size, Size)? {
  claim (result is none) == only_words_vary(first, new, second)

  var in_first = 0, in_new = 0, in_second = 0
  loop {
    invariant only_words_vary(first, new, second)
      == only_words_vary(first[in_first..], new[in_new..], second[in_second..])

    proof piece_by_piece(first[in_first..], new[in_new..], second[in_second..])
    (a, n, b) = (piece_at(first, in_first), piece_at(new, in_new), piece_at(second, in_second))
    is_allowed = if a == b { n == a } else { is_word(a) and is_word(b) and is_word(n) }
    if not is_allowed { return (in_first, in_new) }
    if a.is_empty() { return none }
    in_first += a.size
    in_new += n.size
    in_second += b.size
  }
}

pub fn first_pieces(line: [u8], count: Size) -> List<[u8]> {
  var found = List<[u8]>(), start = 0
  while start < line.size and found.size < count {
    piece = piece_at(line, start)
    found.push(piece)
    start += piece.size
  }

  found
}

// This is empty at the end of the line.
fn piece_at(line: [u8], start: Int) -> [u8] {
  claim result == line[start..][..piece_size(line[start..])]
  claim is_word(result) == (not result.is_empty() and has_no_mark(result))

  rest = line[start..]
  match rest.find_in(marks) {
    none => rest
    some(0) => rest[..1]
    some(end) => rest[..end]
  }
}

pub fn is_word(piece: [u8]) -> Bool { piece.first() is some(byte) and not marks.has(byte) }

proof fn piece_by_piece(first: [u8], new: [u8], second: [u8]) {
  spec a = first[..piece_size(first)]
  spec n = new[..piece_size(new)]
  spec b = second[..piece_size(second)]
  claim only_words_vary(first, new, second)
    == if a.is_empty() or n.is_empty() or b.is_empty() {
      a.is_empty() and n.is_empty() and b.is_empty()
    } else {
      (if a == b { n == a } else { has_no_mark(a) and has_no_mark(n) and has_no_mark(b) })
        and only_words_vary(first[a.size..], new[n.size..], second[b.size..])
    }
}
