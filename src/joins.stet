// Decides what can be told from a joined text, whose pieces may run into each other: "1" + "23" is
// the same key as "12" + "3".
import ./keys { Origin }

// What's known of the text that a piece is written out as.
pub type Piece =
  | quoted(Frozen<Text>)
  | constant                           // anything, but always the same
  | detail                             // anything, but the same throughout a request
  | unique(depth: Size)                // anything, but different for each subject at that depth
  | position(depth: Size)              // one or more digits
  | uuid(origin: Origin, depth: Size)  // All are the same length.
  | anything

// Sixty names that each join the last to itself would have more pieces than memory can hold.
const kept_at_each_end = 32

// Sums up the middle of a long text, but for its first piece that varies.
pub fn abridged(take pieces: List<Piece>) -> List<Piece> {
  if pieces.size <= 2 * kept_at_each_end { return pieces }
  (start, end) = (kept_at_each_end, pieces.size - kept_at_each_end)
  at = start + (pieces[start..end].find_where(piece => not is_constant(piece)) else 0)
  middle: List<Piece> = [summary(pieces[start..at]), pieces[at], summary(pieces[at + 1..end])]
  pieces[..start] + middle + pieces[end..]
}

fn summary(pieces: [Piece]) -> Piece {
  if pieces.all(is_constant) { :constant } else { :anything }
}

fn is_constant(piece: Piece) -> Bool { piece is :quoted(_) | :constant }

// A text can be read from either end.
pub type End = front | back

// Returns the item that's `offset` away from this end.
fn End.item<T>(self, items: [T], offset: Size) -> read T {
  if self == :front { items[offset] } else { items[items.size - 1 - offset] }
}

fn End.nearest<T>(self, items: [T], count: Size) -> [T] {
  if self == :front { items[..count] } else { items[items.size - count..] }
}

fn End.beyond<T>(self, items: [T], count: Size) -> [T] {
  if self == :front { items[count..] } else { items[..items.size - count] }
}

// Says whether the text separates the subjects at a depth, when those further out are the same.
// For that, a piece that separates them has to be cut loose from all the others.
pub fn tells_apart(pieces: [Piece], depth: Int) -> Bool {
  if pieces is [only] { return differs(only, depth) }
  for end in End.all {
    count = sure_cut(end, pieces, depth) else continue
    return tells_apart(end.nearest(pieces, count), depth)
      or tells_apart(end.beyond(pieces, count), depth)
  }

  false
}

fn differs(piece: Piece, depth: Int) -> Bool {
  match piece {
    :unique(of) | :position(of) => of == depth
    :uuid(_, drawn_at) => drawn_at >= depth
    :quoted(_) | :constant | :detail | :anything => false
  }
}

// Returns how many pieces at one end are sure to be as long in one sending as in another, if the
// two texts are the same. It's neither none of them nor all.
fn sure_cut(end: End, pieces: [Piece], depth: Int) -> Size? {
  if pieces.size < 2 { return none }
  if keeps_length(end.item(pieces, 0), depth) { return 1 }

  // Digits end at a quoted text that has some other character in it.
  var count = 0
  while count < pieces.size and is_digits(end.item(pieces, count)) { count += 1 }
  if count < pieces.size and end.item(pieces, count) is :quoted(_) { count } else { none }
}

fn keeps_length(piece: Piece, depth: Int) -> Bool {
  match piece {
    :quoted(_) | :constant | :uuid(_, _) => true
    :detail => depth > 0
    :unique(of) => of == 0 and depth > 0
    :position(of) => of < depth
    :anything => false
  }
}

fn is_digits(piece: Piece) -> Bool {
  piece is :position(_) or (piece is :quoted(text) and text.bytes.all(byte => byte.is_digit()))
}
