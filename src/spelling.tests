// Writes random keys in two ways that send the same text, and expects the same errors from both.
import random
import ./helpers { errors_in_loops }
import ./rules { Finding }

// A part of a key is one of these, or several that are joined from a text.
type Atom = text(Text) | value(Text)

const texts: List<Text> = [
  "",
  ":",
  "1",
  "21",
  "fee",
  "fee-",
  "-v2",
  "1:2",
  "1234567-",
  "-1234567",
  "12345678-abcdef12",
]

const values: List<Text> = [
  "k", "k", "own", "n", "m", "r.id", "x.id", "y.id", "r.amount", "r.id.bank", "r.payer.id",
  "r.payer.bank.code", "x.payee.id",
]

type Speller { rng: random.Rng, definitions: List<Text> = [] }

fn Speller.pick(edit self, choices: [Text]) -> Text { choices[@rng.below(choices.size)] }

fn Speller.part(edit self) -> List<Atom> {
  if @rng.chance(0.3) { return [:value(@pick(values))] }
  var atoms: List<Atom> = [:text(@pick(texts))]
  for _ in 0..@rng.below(4) {
    atoms.push(:value(@pick(values)))
    if @rng.chance(0.6) { atoms.push(:text(@pick(texts))) }
  }

  atoms
}

fn plainly(atom: Atom) -> Text {
  match atom {
    :text(text) => "\"{text}\""
    :value(value) => value
  }
}

fn Speller.maybe_named(edit self, value: Str) -> Text {
  if @rng.chance(0.5) { return value }
  name = "v{@definitions.size}"
  @definitions.push("{@pick(["let", "save", "cache"])} {name} = {value}")
  name
}

// A piece may be empty, and any but the first may be a number.
fn Speller.in_pieces(edit self, text: Str) -> Text {
  var pieces = List<Text>(), rest = text
  while pieces.is_empty() or not rest.is_empty() {
    size = @rng.below(rest.size + 1)
    piece = rest[..size]
    is_number = not pieces.is_empty() and piece.to_u64() is not none and @rng.chance(0.5)
    pieces.push(@maybe_named(if is_number { piece } else { "\"{piece}\"" }))
    rest = rest[size..]
  }

  @maybe_named(pieces.join(" + "))
}

// Any step on the way to a field may be named, or be in parentheses.
fn Speller.in_steps(edit self, path: Str) -> Text {
  (base, some(field)) = path.cut_last('.') else return @maybe_named(path)
  start = @in_steps(base)
  @maybe_named(if @rng.chance(0.2) { "({start}).{field}" } else { "{start}.{field}" })
}

fn Speller.respelled(edit self, atoms: [Atom]) -> Text {
  var operands = List<Text>()
  for atom in atoms {
    operands.push(match atom {
      :text(text) => @in_pieces(text)
      :value(value) => @in_steps(value)
    })
  }

  operands.join(" + ")
}

fn calls_with(one: Str, other: Str) -> Text { "call p.a() key ({one})\ncall p.b() key ({other})" }

data ErrorsDiffer { plain: Text, respelled: Text }

// Returns the errors, which mustn't depend on the spelling.
fn errors_either_way(seed: Int) -> List<Finding> {
  var speller = Speller { rng: random.new(seed) }
  (one, other) = (speller.part(), speller.part())
  plain = calls_with(one.map(plainly).join(" + "), other.map(plainly).join(" + "))
  calls = calls_with(speller.respelled(one), speller.respelled(other))
  respelled = "{speller.definitions.join("\n")}\n{calls}"
  errors = errors_in_loops(plain)
  if errors_in_loops(respelled) != errors { fail ErrorsDiffer { plain, respelled } }
  errors
}

test "how a key is spelled changes no error" {
  set_time_limit(120s)
  all_errors = List.filled_by(10_000, errors_either_way)
  shared = all_errors.count(errors => errors.any(found => found.problem is :shared_key(_)))

  // Otherwise a checker that gave every pair of keys one answer would pass.
  expect 1000 < shared < 9000
}

test "for any seed, two spellings of a key get the same errors" (seed: u32) {
  _ = errors_either_way(seed)
}
