// Proves joins.stet's answers right, for any bytes that the pieces could come to.
part of joins

// What a sending's pieces are written from.
pub spec data Setting { uuids: Uuids, path: List<Int> }

// The piece could be written as this text.
pub spec fn fits(piece: Piece, text: Datum, setting: Setting) -> Bool {
  Setting { uuids, path } = setting
  match piece {
    :quoted(quoted) => text == quoted.bytes
    :position(depth) =>
      (path.get(depth) else 0) >= 0 and text == signed_decimal(path.get(depth) else 0)
    :uuid(origin, depth) => uuids.has(text, engine.Draw {
      handler: origin.handler,
      place: origin.place,
      path: path[..min(depth + 1, path.size)],
    })
    :constant | :detail | :unique(_) | :anything => true
  }
}

pub spec fn all_fit(pieces: [Piece], texts: [Datum], setting: Setting) -> Bool {
  texts.size == pieces.size and every at in 0..pieces.size { fits(pieces[at], texts[at], setting) }
}

// The piece could be written as these two texts, for subjects that first differ at `depth`.
pub spec fn relates(piece: Piece, a: Datum, b: Datum, depth: Int) -> Bool {
  match piece {
    :constant => a == b
    :detail => depth == 0 or a == b
    :unique(of) => if of == depth { a != b } else { of != 0 or a == b }
    :quoted(_) | :position(_) | :uuid(_, _) | :anything => true
  }
}

pub spec fn all_relate(pieces: [Piece], a: [Datum], b: [Datum], depth: Int) -> Bool {
  a.size == pieces.size
    and b.size == pieces.size
    and every at in 0..pieces.size { relates(pieces[at], a[at], b[at], depth) }
}

pub spec fn whole(texts: [Datum]) -> Datum { texts.flat_map(text => text) }

spec fn End.pick<T: Exact>(self, items: [T], offset: Int) -> T {
  require 0 <= offset < items.size

  if self == :front { items[offset] } else { items[items.size - 1 - offset] }
}

spec fn End.near<T: Exact>(self, items: [T], count: Int) -> [T] {
  require 0 <= count <= items.size

  if self == :front { items[..count] } else { items[items.size - count..] }
}

spec fn End.far<T: Exact>(self, items: [T], count: Int) -> [T] {
  require 0 <= count <= items.size

  if self == :front { items[count..] } else { items[..items.size - count] }
}

spec fn End.glue(self, near: Datum, far: Datum) -> Datum {
  if self == :front { near + far } else { far + near }
}

proof fn splits(end: End, texts: [Datum], count: Int) {
  require 0 <= count <= texts.size
  claim whole(texts) == end.glue(whole(end.near(texts, count)), whole(end.far(texts, count)))
}

spec fn are_digits(text: Datum) -> Bool {
  every byte in text { '0' <= byte <= '9' }
}

spec fn End.without_digits(self, text: Datum) -> Datum {
  decreases text.size

  if text.is_empty() or not ('0' <= @pick(text, 0) <= '9') { return text }
  @without_digits(@far(text, 1))
}

proof fn digits_go(end: End, digits: Datum, rest: Datum) {
  require are_digits(digits)
  claim end.without_digits(end.glue(digits, rest)) == end.without_digits(rest)
  decreases digits.size

  if not digits.is_empty() { digits_go(end, end.far(digits, 1), rest) }
}

proof fn digits_stop(end: End, text: Datum, rest: Datum) {
  require not are_digits(text)
  claim end.without_digits(end.glue(text, rest)).size == end.without_digits(text).size + rest.size
  decreases text.size

  if '0' <= end.pick(text, 0) <= '9' { digits_stop(end, end.far(text, 1), rest) }
}

// Returns where the piece stands that `abridged` keeps from the middle.
spec fn kept_in_middle(pieces: [Piece]) -> Int {
  require pieces.size > 2 * kept_at_each_end
  claim kept_at_each_end <= result < pieces.size - kept_at_each_end

  middle = pieces[kept_at_each_end..pieces.size - kept_at_each_end]
  kept_at_each_end + (middle.find_where(piece => not is_constant(piece)) else 0)
}

pub spec fn never_vary(pieces: [Piece]) -> Bool {
  every piece in pieces { is_constant(piece) }
}

spec fn summed_up(pieces: [Piece]) -> Piece {
  if never_vary(pieces) { :constant } else { :anything }
}

pub spec fn abridgement(pieces: [Piece]) -> [Piece] {
  if pieces.size <= 2 * kept_at_each_end { return pieces }
  (start, at, end) = (kept_at_each_end, kept_in_middle(pieces), pieces.size - kept_at_each_end)
  pieces[..start]
    + [summed_up(pieces[start..at]), pieces[at], summed_up(pieces[at + 1..end])]
    + pieces[end..]
}

// The texts of the abridged pieces.
pub spec fn regrouped(pieces: [Piece], texts: [Datum]) -> [Datum] {
  if pieces.size <= 2 * kept_at_each_end or texts.size != pieces.size { return texts }
  (start, at, end) = (kept_at_each_end, kept_in_middle(pieces), pieces.size - kept_at_each_end)
  texts[..start] + [whole(texts[start..at]), texts[at], whole(texts[at + 1..end])] + texts[end..]
}

pub proof fn abridged_pieces_fit(pieces: [Piece], texts: [Datum], setting: Setting) {
  require all_fit(pieces, texts, setting)
  claim all_fit(abridgement(pieces), regrouped(pieces, texts), setting)
  claim whole(regrouped(pieces, texts)) == whole(texts)
}

// Two sendings of one joined text, for subjects that first differ at `depth`.
pub spec data Twice { settings: (Setting, Setting), depth: Int }

pub spec fn Twice.has(self, pieces: [Piece], a: [Datum], b: [Datum]) -> Bool {
  @settings.0.uuids == @settings.1.uuids
    and first_differ_at(@settings.0.path, @settings.1.path, @depth)
    and all_fit(pieces, a, @settings.0)
    and all_fit(pieces, b, @settings.1)
    and all_relate(pieces, a, b, @depth)
}

pub proof fn abridged_pieces_relate(pieces: [Piece], a: [Datum], b: [Datum], twice: Twice) {
  require twice.has(pieces, a, b)
  claim all_relate(abridgement(pieces), regrouped(pieces, a), regrouped(pieces, b), twice.depth)

  if pieces.size > 2 * kept_at_each_end {
    (start, at, end) = (kept_at_each_end, kept_in_middle(pieces), pieces.size - kept_at_each_end)

    // Constant pieces are written alike in both, on each side of the one that's kept.
    prove (summed_up(pieces[start..at]) != :constant or a[start..at] == b[start..at])
      and (summed_up(pieces[at + 1..end]) != :constant or a[at + 1..end] == b[at + 1..end])
  }
}

// Returns where the pieces that are only digits end, going on from `from`.
spec fn end_of_digits(end: End, pieces: [Piece], from: Int) -> Int {
  require 0 <= from <= pieces.size
  claim from <= result <= pieces.size
  claim every at in from..result { is_digits(end.pick(pieces, at)) }
  claim result == pieces.size or not is_digits(end.pick(pieces, result))
  decreases pieces.size - from

  if from < pieces.size and is_digits(end.pick(pieces, from)) {
    end_of_digits(end, pieces, from + 1)
  } else {
    from
  }
}

spec fn cut_from(end: End, pieces: [Piece], depth: Size) -> Int? {
  claim if result is some(count) { 0 < count < pieces.size }

  if pieces.size < 2 { return none }
  if keeps_length(end.pick(pieces, 0), depth) { return 1 }
  count = end_of_digits(end, pieces, 0)
  if count < pieces.size and end.pick(pieces, count) is :quoted(_) { count } else { none }
}

pub spec fn part_separates(pieces: [Piece], depth: Size) -> Bool {
  decreases pieces.size

  if pieces is [only] { return differs(only, depth) }
  end: End = if cut_from(:front, pieces, depth) is none { :back } else { :front }
  count = cut_from(end, pieces, depth) else return false
  part_separates(end.near(pieces, count), depth) or part_separates(end.far(pieces, count), depth)
}

// A text that's said to separate two subjects is never the same for both.
pub proof fn separated_texts_differ(
  pieces: [Piece],
  a: [Datum],
  b: [Datum],
  twice: Twice,
  depth: Size,
) {
  require twice.has(pieces, a, b), depth == twice.depth, part_separates(pieces, depth)
  claim whole(a) != whole(b)
  decreases pieces.size

  end: End = if cut_from(:front, pieces, depth) is none { :back } else { :front }
  if cut_from(end, pieces, depth) is some(count) {
    splits(end, a, count)
    splits(end, b, count)
    cuts_alike(end, pieces, a, b, twice, depth, count)
    if part_separates(end.near(pieces, count), depth) {
      separated_texts_differ(
        end.near(pieces, count),
        end.near(a, count),
        end.near(b, count),
        twice,
        depth,
      )
    } else {
      separated_texts_differ(
        end.far(pieces, count),
        end.far(a, count),
        end.far(b, count),
        twice,
        depth,
      )
    }
  }
}

proof fn cuts_alike(
  end: End,
  pieces: [Piece],
  a: [Datum],
  b: [Datum],
  twice: Twice,
  depth: Size,
  count: Int,
) {
  require twice.has(pieces, a, b), depth == twice.depth, cut_from(end, pieces, depth) == count
  claim if whole(a) == whole(b) {
    whole(end.near(a, count)).size == whole(end.near(b, count)).size
  }

  if not keeps_length(end.pick(pieces, 0), depth) {
    run_is_measured(end, pieces, a, twice.settings.0, count)
    run_is_measured(end, pieces, b, twice.settings.1, count)
  }
}

// A text starts with the digits of the run, and then those of the quoted text that ends it.
proof fn run_is_measured(end: End, pieces: [Piece], texts: [Datum], setting: Setting, count: Int) {
  require all_fit(pieces, texts, setting),
    count == end_of_digits(end, pieces, 0),
    count < pieces.size
  require end.pick(pieces, count) is :quoted(_)

  spec last = end.pick(texts, count)
  claim whole(texts).size - end.without_digits(whole(texts)).size
    == whole(end.near(texts, count)).size + last.size - end.without_digits(last).size

  rest = end.far(texts, count)
  splits(end, rest, 1)
  prove every text in end.near(texts, count) { are_digits(text) }
  digits_go(end, whole(end.near(texts, count)), whole(rest))
  digits_stop(end, last, whole(end.far(rest, 1)))
}

// From here to `diverge`, each function says what one of the loops of joins.stet returns.

// One of the next `count` bytes is known, as are those before it, and isn't a hex digit.
spec fn has_non_hex(end: End, unread: Unread, count: Int) -> Bool {
  decreases count

  rest = opening(end, unread)
  if count <= 0 or rest.known.is_empty() { return false }
  not engine.is_hex(end.item(rest.known, 0)) or has_non_hex(end, rest.past_bytes(end, 1), count - 1)
}

spec fn opening(end: End, unread: Unread) -> Unread {
  claim result.pieces.size <= unread.pieces.size
  claim result.pieces.size < unread.pieces.size or result == unread
  decreases unread.pieces.size

  if not unread.known.is_empty() or unread.pieces.is_empty() { return unread }
  :quoted(text) = end.item(unread.pieces, 0) else return unread
  opening(end, Unread { known: text.bytes, pieces: end.beyond(unread.pieces, 1) })
}

spec data ExactRun { tail: Unread, known_digits: Int = 0, has_position: Bool = false }

spec fn DigitRun.exact(self) -> ExactRun {
  ExactRun { tail: @tail, known_digits: @known_digits, has_position: @has_position }
}

// As many known digits are enough, since the position adds at least one.
spec fn ExactRun.is_longer_than(self, other: ExactRun) -> Bool {
  @has_position and not other.has_position and @known_digits >= other.known_digits
}

// Only the run with more known digits skips any. The other's count is 0 or less, which skips none.
spec fn ExactRun.lined_up(self, end: End, other: ExactRun) -> Unread {
  after_known(end, @tail, @known_digits - other.known_digits)
}

spec fn run_at(end: End, unread: Unread) -> ExactRun? {
  run_from(end, unread, ExactRun { tail: unread })
}

spec fn run_from(end: End, unread: Unread, so_far: ExactRun) -> ExactRun? {
  claim if result is some(run) {
    run.tail.pieces.size < unread.pieces.size
      or (run.tail == so_far.tail and unread.next(end) != :position)
  }

  decreases (unread.pieces.size, unread.known.size)

  rest = opening(end, unread)
  match rest.next(end) {
    :digit => run_from(end, rest.past_bytes(end, 1), ExactRun {
      ..so_far,
      known_digits: so_far.known_digits + 1,
    })
    :position => {
      tail = rest.past_piece(end)
      run_from(end, tail, ExactRun { tail, has_position: true })
    }
    :non_digit | :nothing => so_far
    :uuid(_) | :anything => none
  }
}

spec fn after_known(end: End, unread: Unread, count: Int) -> Unread {
  claim result.pieces.size <= unread.pieces.size
  decreases count

  rest = opening(end, unread)
  if count <= 0 or rest.known.is_empty() { return unread }
  after_known(end, rest.past_bytes(end, 1), count - 1)
}

spec fn diverge(end: End, first: Unread, second: Unread) -> Bool {
  decreases (first.pieces.size + second.pieces.size, first.known.size)

  (a, b) = (opening(end, first), opening(end, second))
  count = min(a.known.size, b.known.size)
  if count > 0 {
    return end.nearest(a.known, count) != end.nearest(b.known, count)
      or diverge(end, a.past_bytes(end, count), b.past_bytes(end, count))
  }

  match compare(end, a, b) {
    :different => true
    :unsure => false
    :uuids => diverge(end, a.past_piece(end), b.past_piece(end))
    :digit_runs => run_at(end, a) is some(one)
      and run_at(end, b) is some(other)
      and (one.is_longer_than(other)
        or other.is_longer_than(one)
        or diverge(end, one.lined_up(end, other), other.lined_up(end, one)))
  }
}

pub spec fn diverge_at_an_end(one: [Piece], other: [Piece]) -> Bool {
  (a, b) = (Unread { pieces: one }, Unread { pieces: other })
  diverge(:front, a, b) or diverge(:back, a, b)
}

pub proof fn divergence_is_mutual(one: [Piece], other: [Piece]) {
  about diverge_at_an_end
  claim diverge_at_an_end(one, other) == diverge_at_an_end(other, one)

  (a, b) = (Unread { pieces: one }, Unread { pieces: other })
  either_may_come_first(:front, a, b)
  either_may_come_first(:back, a, b)  // the other end
}

proof fn either_may_come_first(end: End, first: Unread, second: Unread) {
  claim diverge(end, first, second) == diverge(end, second, first)
  decreases (first.pieces.size + second.pieces.size, first.known.size)

  (a, b) = (opening(end, first), opening(end, second))
  count = min(a.known.size, b.known.size)
  if count > 0 {
    either_may_come_first(end, a.past_bytes(end, count), b.past_bytes(end, count))
  } else if compare(end, a, b) == :uuids {
    either_may_come_first(end, a.past_piece(end), b.past_piece(end))
  } else if compare(end, a, b) == :digit_runs
      and run_at(end, a) is some(one)
      and run_at(end, b) is some(other) {
    either_may_come_first(end, one.lined_up(end, other), other.lined_up(end, one))
  }
}

// The texts of all of a sending's pieces, read or not.
spec data Reading { end: End, texts: List<Datum>, setting: Setting }

spec fn Reading.left(self, unread: Unread) -> [Datum] {
  @end.far(@texts, max(@texts.size - unread.pieces.size, 0))
}

spec fn Reading.allows(self, unread: Unread) -> Bool {
  all_fit(unread.pieces, @left(unread), @setting)
}

spec fn Reading.text(self, unread: Unread) -> Datum {
  @end.glue(unread.known, whole(@left(unread)))
}

// Returns the next piece's text.
spec fn Reading.next(self, unread: Unread) -> Datum {
  if @left(unread).is_empty() { [] } else { @end.pick(@left(unread), 0) }
}

proof fn reads_a_piece(reading: Reading, unread: Unread) {
  require reading.allows(unread), unread.known.is_empty(), not unread.pieces.is_empty()

  spec rest = unread.past_piece(reading.end)
  claim reading.allows(rest)
  claim fits(reading.end.item(unread.pieces, 0), reading.next(unread), reading.setting)
  claim reading.text(unread) == reading.end.glue(reading.next(unread), reading.text(rest))

  splits(reading.end, reading.left(unread), 1)
}

proof fn opening_keeps_the_text(reading: Reading, unread: Unread) {
  require reading.allows(unread)

  spec rest = opening(reading.end, unread)
  claim reading.allows(rest) and reading.text(rest) == reading.text(unread)

  decreases unread.pieces.size

  end = reading.end
  if unread.known.is_empty()
      and not unread.pieces.is_empty()
      and end.item(unread.pieces, 0) is :quoted(text) {
    reads_a_piece(reading, unread)
    opening_keeps_the_text(reading, Unread {
      known: text.bytes,
      pieces: end.beyond(unread.pieces, 1),
    })
  }
}

// What's left of the text, once some of it has been read.
spec fn End.leaves(self, text: Datum, rest: Datum) -> Bool {
  rest.size <= text.size and rest == @far(text, text.size - rest.size)
}

// How many bytes are known, up to the first piece that isn't quoted.
spec fn known_size(end: End, unread: Unread) -> Int {
  claim result >= 0
  decreases (unread.pieces.size, unread.known.size)

  rest = opening(end, unread)
  if rest.known.is_empty() { 0 } else { 1 + known_size(end, rest.past_bytes(end, 1)) }
}

proof fn skips_the_known(reading: Reading, unread: Unread, count: Int) {
  require reading.allows(unread), count <= known_size(reading.end, unread)

  spec rest = after_known(reading.end, unread, count)
  claim reading.allows(rest) and reading.end.leaves(reading.text(unread), reading.text(rest))
  claim reading.text(rest).size == reading.text(unread).size - max(count, 0)

  decreases count

  if count > 0 {
    opening_keeps_the_text(reading, unread)
    skips_the_known(reading, opening(reading.end, unread).past_bytes(reading.end, 1), count - 1)
  }
}

// The text starts with the run, and has `beyond` more bytes.
spec fn Reading.shows(self, text: Datum, run: ExactRun, beyond: Int) -> Bool {
  tail = @text(run.tail)
  @allows(run.tail)
    and @end.leaves(text, tail)
    and run.has_position == (tail.size < text.size)
    and 0 <= run.known_digits <= known_size(@end, run.tail)
    and tail.size == run.known_digits + beyond
}

proof fn reads_the_run(reading: Reading, text: Datum, unread: Unread, so_far: ExactRun) {
  spec end = reading.end

  require reading.allows(unread), end.leaves(text, reading.text(unread))
  require reading.shows(text, so_far, reading.text(unread).size)
  require known_size(end, so_far.tail) == so_far.known_digits + known_size(end, unread)

  claim if run_from(end, unread, so_far) is some(run) {
    reading.shows(text, run, end.without_digits(reading.text(unread)).size)
  }

  decreases (unread.pieces.size, unread.known.size)

  rest = opening(end, unread)
  opening_keeps_the_text(reading, unread)
  if rest.next(end) == :digit {
    longer = ExactRun { ..so_far, known_digits: so_far.known_digits + 1 }
    reads_the_run(reading, text, rest.past_bytes(end, 1), longer)
  } else if rest.next(end) == :position {
    tail = rest.past_piece(end)
    reads_a_piece(reading, rest)
    digits_go(end, reading.next(rest), reading.text(tail))
    reads_the_run(reading, text, tail, ExactRun { tail, has_position: true })
  }
}

// If two texts are the same, then so are the runs that they start with.
proof fn runs_line_up(ours: Reading, a: Unread, theirs: Reading, b: Unread) {
  spec end = ours.end

  require theirs.end == end, ours.allows(a), theirs.allows(b)

  claim if run_at(end, a) is some(one)
      and run_at(end, b) is some(other)
      and ours.text(a) == theirs.text(b) {
    not one.is_longer_than(other)
      and not other.is_longer_than(one)
      and ours.allows(one.lined_up(end, other))
      and theirs.allows(other.lined_up(end, one))
      and ours.text(one.lined_up(end, other)) == theirs.text(other.lined_up(end, one))
  }

  reads_the_run(ours, ours.text(a), a, ExactRun { tail: a })
  reads_the_run(theirs, theirs.text(b), b, ExactRun { tail: b })
  if run_at(end, a) is some(one) and run_at(end, b) is some(other) {
    skips_the_known(ours, one.tail, one.known_digits - other.known_digits)
    skips_the_known(theirs, other.tail, other.known_digits - one.known_digits)
  }
}

// What `next` says is true of the text.
proof fn sees_the_start(reading: Reading, unread: Unread) {
  require reading.allows(unread)

  spec text = reading.text(unread)
  claim match unread.next(reading.end) {
    :nothing => text.is_empty()
    :digit | :position => not text.is_empty() and '0' <= reading.end.pick(text, 0) <= '9'
    :non_digit => not text.is_empty() and not ('0' <= reading.end.pick(text, 0) <= '9')
    :uuid(_) => not text.is_empty()
    :anything => true
  }

  if unread.known.is_empty() and not unread.pieces.is_empty() { reads_a_piece(reading, unread) }
}

proof fn sees_no_non_hex(reading: Reading, unread: Unread, count: Int) {
  spec text = reading.text(unread)

  require reading.allows(unread), count <= text.size
  require every at in 0..count { engine.is_hex(reading.end.pick(text, at)) }

  claim not has_non_hex(reading.end, unread, count)

  decreases count

  rest = opening(reading.end, unread)
  opening_keeps_the_text(reading, unread)
  if count > 0 and not rest.known.is_empty() {
    sees_no_non_hex(reading, rest.past_bytes(reading.end, 1), count - 1)
  }
}

// A text that's the same as one that goes on with a uuid doesn't rule that out.
proof fn admits_the_uuid(ours: Reading, a: Unread, theirs: Reading, b: Unread) {
  require ours.end == theirs.end, ours.allows(a), theirs.allows(b), a.next(ours.end) is :uuid(_)
  claim ours.text(a) != theirs.text(b) or not has_non_hex(ours.end, b, 8)

  reads_a_piece(ours, a)
  if ours.text(a) == theirs.text(b) { sees_no_non_hex(theirs, b, 8) }
}

// Texts that are said to diverge are never the same.
pub proof fn diverging_texts_differ(
  ours: [Piece],
  a: [Datum],
  one: Setting,
  theirs: [Piece],
  b: [Datum],
  other: Setting,
) {
  require diverge_at_an_end(ours, theirs)
  require all_fit(ours, a, one), all_fit(theirs, b, other), one.uuids == other.uuids
  claim whole(a) != whole(b)

  (first, second) = (Unread { pieces: ours }, Unread { pieces: theirs })
  end: End = if diverge(:front, first, second) { :front } else { :back }
  diverging_readings_differ(
    Reading { end, texts: a, setting: one },
    first,
    Reading { end, texts: b, setting: other },
    second,
  )
}

proof fn diverging_readings_differ(ours: Reading, first: Unread, theirs: Reading, second: Unread) {
  require ours.end == theirs.end, ours.setting.uuids == theirs.setting.uuids
  require ours.allows(first), theirs.allows(second), diverge(ours.end, first, second)
  claim ours.text(first) != theirs.text(second)
  decreases (first.pieces.size + second.pieces.size, first.known.size)

  end = ours.end
  (a, b) = (opening(end, first), opening(end, second))
  opening_keeps_the_text(ours, first)
  opening_keeps_the_text(theirs, second)
  count = min(a.known.size, b.known.size)
  if count > 0 {
    (one, other) = (a.past_bytes(end, count), b.past_bytes(end, count))

    // Each text is the bytes that were compared, and then the rest.
    prove ours.text(a) == end.glue(end.nearest(a.known, count), ours.text(one))
      and theirs.text(b) == end.glue(end.nearest(b.known, count), theirs.text(other))
    if diverge(end, one, other) { diverging_readings_differ(ours, one, theirs, other) }
  } else if a.next(end) is :uuid(_) and b.next(end) is :uuid(_) {
    (one, other) = (a.past_piece(end), b.past_piece(end))
    reads_a_piece(ours, a)
    reads_a_piece(theirs, b)
    if diverge(end, one, other) { diverging_readings_differ(ours, one, theirs, other) }
  } else if compare(end, a, b) == :digit_runs {
    runs_line_up(ours, a, theirs, b)
    if run_at(end, a) is some(one)
        and run_at(end, b) is some(other)
        and ours.text(a) == theirs.text(b) {
      diverging_readings_differ(ours, one.lined_up(end, other), theirs, other.lined_up(end, one))
    }
  } else {
    if a.next(end) is :uuid(_) { admits_the_uuid(ours, a, theirs, b) }
    if b.next(end) is :uuid(_) { admits_the_uuid(theirs, b, ours, a) }  // the other text

    // Each text starts as `compare` took it to.
    sees_the_start(ours, a)
    sees_the_start(theirs, b)
  }
}
