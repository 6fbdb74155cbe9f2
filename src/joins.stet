// Decides what can be told of a text from its pieces. If there are several, they may run into each
// other: "1" + "23" is the same key as "12" + "3".
part join_proofs

import ./engine { Datum, Uuids }
import ./keys { Origin, first_differ_at }

// What's known of the text that a piece is written out as.
pub type Piece =
  | quoted(Frozen<Text>)               // just this: a quoted text, or a whole number
  | constant                           // anything, but always the same
  | detail                             // anything, but the same throughout a request
  | unique(depth: Size)                // anything, but different for each subject at that depth
  | position(depth: Size)              // one or more digits
  | uuid(origin: Origin, depth: Size)  // one for each subject at that depth, all the same length
  | anything

// Sixty names that each join the last to itself would have more pieces than memory can hold.
const kept_at_each_end = 32

// Sums up the middle of a long text, but for its first piece that varies.
pub fn abridged(take pieces: List<Piece>) -> List<Piece> {
  claim result == abridgement(old pieces)

  if pieces.size <= 2 * kept_at_each_end { return pieces }
  (start, end) = (kept_at_each_end, pieces.size - kept_at_each_end)
  at = start + (pieces[start..end].find_where(piece => not is_constant(piece)) else 0)
  middle: List<Piece> = [summary(pieces[start..at]), pieces[at], summary(pieces[at + 1..end])]
  pieces[..start] + middle + pieces[end..]
}

fn summary(pieces: [Piece]) -> Piece {
  if are_constant(pieces) { :constant } else { :anything }
}

pub fn are_constant(pieces: [Piece]) -> Bool { pieces.all(is_constant) }

fn is_constant(piece: Piece) -> Bool { piece is :quoted(_) | :constant }

// A text can be read from either end.
pub type End = front | back

// Returns the item that's `offset` away from this end.
fn End.item<T>(self, items: [T], offset: Size) -> read T {
  require offset < items.size

  if self == :front { items[offset] } else { items[items.size - 1 - offset] }
}

fn End.nearest<T>(self, items: [T], count: Size) -> [T] {
  require count <= items.size

  if self == :front { items[..count] } else { items[items.size - count..] }
}

fn End.beyond<T>(self, items: [T], count: Size) -> [T] {
  require count <= items.size

  if self == :front { items[count..] } else { items[..items.size - count] }
}

// Says whether the text separates the subjects at a depth, when those further out are the same.
// For that, a piece that separates them has to be cut loose from all the others.
pub fn part_identifies(pieces: [Piece], depth: Size) -> Bool {
  claim result == part_separates(pieces, depth)

  if pieces is [only] { return differs(only, depth) }
  for end in End.all {
    count = sure_cut(end, pieces, depth) else continue
    return part_identifies(end.nearest(pieces, count), depth)
      or part_identifies(end.beyond(pieces, count), depth)
  }

  false
}

fn differs(piece: Piece, depth: Size) -> Bool {
  match piece {
    :unique(of) | :position(of) => of == depth
    :uuid(_, drawn_at) => drawn_at >= depth
    :quoted(_) | :constant | :detail | :anything => false
  }
}

// Returns how many pieces at one end are sure to be as long in one sending as in another, if the
// two texts are the same. It's neither none of them nor all.
fn sure_cut(end: End, pieces: [Piece], depth: Size) -> Size? {
  claim result == cut_from(end, pieces, depth)

  if pieces.size < 2 { return none }
  if keeps_length(end.item(pieces, 0), depth) { return 1 }

  // Digits end at a quoted text that has some other character in it.
  var count = 0
  while count < pieces.size and is_digits(end.item(pieces, count)) {
    invariant 0 <= count <= pieces.size
      and end_of_digits(end, pieces, count) == end_of_digits(end, pieces, 0)

    count += 1
  }

  if count < pieces.size and end.item(pieces, count) is :quoted(_) { count } else { none }
}

fn keeps_length(piece: Piece, depth: Size) -> Bool {
  match piece {
    :quoted(_) | :constant | :uuid(_, _) => true
    :detail => depth > 0
    :unique(of) => of == 0 and depth > 0
    :position(of) => of < depth
    :anything => false
  }
}

fn is_digits(piece: Piece) -> Bool {
  piece is :position(_) or (piece is :quoted(text) and text.bytes.all(byte => byte.is_digit()))
}

// What's left of a text that's being read from one end: some known bytes, and the pieces beyond.
data Unread { known: [u8] = "", pieces: [Piece] = [] }

// Says whether the texts of two different calls differ, whatever their pieces come to.
pub fn differ_from_an_end(one: [Piece], other: [Piece]) -> Bool {
  claim result == diverge_at_an_end(one, other)

  (a, b) = (Unread { pieces: one }, Unread { pieces: other })
  differ_from(:front, a, b) or differ_from(:back, a, b)
}

// Reads both texts in step, until they differ or one comes to a piece that could be anything.
// It's inline so that each end gets code of its own, which is nearly twice as fast.
inline fn differ_from(end: End, first: Unread, second: Unread) -> Bool {
  claim result == diverge(end, first, second)

  var a = first, b = second
  loop {
    invariant diverge(end, a, b) == diverge(end, first, second)

    a = a.opened(end)
    b = b.opened(end)
    count = min(a.known.size, b.known.size)
    if count > 0 {
      if end.nearest(a.known, count) != end.nearest(b.known, count) { return true }
      a = a.past_bytes(end, count)
      b = b.past_bytes(end, count)
      continue
    }

    match compare(end, a, b) {
      :different => return true
      :unsure => return false
      :uuids => {
        a = a.past_piece(end)
        b = b.past_piece(end)
      }
      :digit_runs => {
        one = a.digit_run(end) else return false
        other = b.digit_run(end) else return false
        if one.is_longer_than(other) or other.is_longer_than(one) { return true }
        a = one.lined_up(end, other)
        b = other.lined_up(end, one)
      }
    }
  }
}

type Next = digit | non_digit | position | uuid(Origin) | nothing | anything

// Both texts may go on with a uuid, or with a run of digits, and can then be compared beyond it.
type Comparison = different | unsure | uuids | digit_runs

fn compare(end: End, a: Unread, b: Unread) -> Comparison {
  match (a.next(end), b.next(end)) {
    (:anything, _) | (_, :anything) | (:nothing, :nothing) => :unsure
    (:nothing, _) | (_, :nothing) | (:position, :non_digit) | (:non_digit, :position) => :different
    (:position, :position | :digit) | (:digit, :position) => :digit_runs
    (:uuid(one), :uuid(other)) => if one == other { :uuids } else { :different }
    (:uuid(_), _) if b.rules_out_a_uuid(end) => :different
    (_, :uuid(_)) if a.rules_out_a_uuid(end) => :different
    else => :unsure
  }
}

// A uuid has eight hex digits at each end, so neither "pay-" nor "fee-" can start one.
fn Unread.rules_out_a_uuid(self, end: End) -> Bool {
  claim result == has_non_hex(end, self, 8)

  var rest = self
  for count in 0..8 {
    invariant has_non_hex(end, rest, 8 - count) == has_non_hex(end, self, 8)

    rest = rest.opened(end)
    if rest.known.is_empty() { return false }
    if end.item(rest.known, 0) is not '0'..='9' | 'a'..='f' | 'A'..='F' { return true }
    rest = rest.past_bytes(end, 1)
  }

  false
}

fn Unread.next(self, end: End) -> Next {
  if not @known.is_empty() {
    return if end.item(@known, 0).is_digit() { :digit } else { :non_digit }
  }

  if @pieces.is_empty() { return :nothing }
  match end.item(@pieces, 0) {
    :position(_) => :position
    :uuid(origin, _) => :uuid(origin)
    :quoted(_) | :constant | :detail | :unique(_) | :anything => :anything
  }
}

// If no bytes are known, takes them from the next quoted text that has any.
fn Unread.opened(self, end: End) -> Unread {
  claim result == opening(end, self)

  var rest = self
  while rest.known.is_empty() and not rest.pieces.is_empty() {
    :quoted(text) = end.item(rest.pieces, 0) else break
    rest = Unread { known: text.bytes, pieces: end.beyond(rest.pieces, 1) }
  }

  rest
}

// Digits and positions that stand together. Only the digits beyond its last position count as
// known, since only they are a fixed distance from its far end. Read from the front,
// `"1" + n + "23:x"` has two known digits, and the tail "23:x". In a run with no position, all the
// digits are known.
data DigitRun {
  tail: Unread,  // the known digits, and the text beyond them
  known_digits: Size = 0,
  has_position: Bool = false,
}

// Says whether a run with a position is sure to have more digits than a run with none.
fn DigitRun.is_longer_than(self, other: DigitRun) -> Bool {
  fewest_digits = @known_digits + 1  // A position has at least one digit of its own.
  @has_position and not other.has_position and fewest_digits > other.known_digits
}

// Equal runs end together, so two runs can be compared by as many last digits as are known of both.
// Returns the text from the first of those.
fn DigitRun.lined_up(self, end: End, other: DigitRun) -> Unread {
  known_of_both = min(@known_digits, other.known_digits)
  @tail.past_known(end, @known_digits - known_of_both)
}

// Reads the run that comes next. Returns none if it's not clear where its digits end.
fn Unread.digit_run(self, end: End) -> DigitRun? {
  claim (result is none) == (run_at(end, self) is none)
  claim if result is some(found) { run_at(end, self) == found.exact() }

  var rest = self, run = DigitRun { tail: self }
  loop {
    invariant run_from(end, rest, run.exact()) == run_at(end, self)

    rest = rest.opened(end)
    match rest.next(end) {
      :digit => {
        rest = rest.past_bytes(end, 1)
        run.known_digits += 1
      }
      :position => {
        rest = rest.past_piece(end)
        run = DigitRun { tail: rest, has_position: true }
      }
      :non_digit | :nothing => return run
      :uuid(_) | :anything => return none
    }
  }
}

// Skips bytes that are known to come next. They may be in several quoted texts.
fn Unread.past_known(self, end: End, count: Size) -> Unread {
  claim result == after_known(end, self, count)

  var rest = self, left = count
  while left > 0 {
    rest = rest.opened(end).past_bytes(end, 1)
    left -= 1
  }

  rest
}

fn Unread.past_bytes(self, end: End, count: Size) -> Unread {
  require count <= @known.size

  Unread { known: end.beyond(@known, count), pieces: @pieces }
}

fn Unread.past_piece(self, end: End) -> Unread {
  require @known.is_empty(), not @pieces.is_empty()

  Unread { pieces: end.beyond(@pieces, 1) }
}
