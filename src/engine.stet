// What an attempt sends, under README.md's assumptions. Only claims use this. It knows nothing of
// stability, roles or guards, so it can say whether those rules are the right ones.
import ./meaning { Act, Effect, Site, Term, term_of_failure }
import ./source { Place }
import ./tree { Source }

// A path is a number for the request, and then a position in each loop that's running.
pub spec data Attempt { number: Int }

// Any value, even a record or a list, can be spelled as a text.
pub type Datum = List<u8>

// A uuid never repeats, so its text says where it was drawn, and for which request and items.
pub spec data Draw { handler: Int, place: Place, path: List<Int> }
pub spec data Uuids { size: Int, draws: List<(Datum, Draw)> }

pub spec fn Uuids.draw_of(self, text: Datum) -> Draw? {
  opaque
  at = @draws.find_where(entry => entry.0 == text) else return none
  @draws[at].1
}

pub spec fn Uuids.has(self, text: Datum, draw: Draw) -> Bool {
  text.size == @size
    and @size >= 8
    and (every at in 0..8 { is_hex(text[at]) and is_hex(text[@size - 1 - at]) })
    and @draw_of(text) == draw
}

pub spec fn is_hex(byte: u8) -> Bool {
  '0' <= byte <= '9' or 'a' <= byte <= 'f' or 'A' <= byte <= 'F'
}

// All that the checker can't know. Each answer may depend on everything that its question holds.
pub spec type Question =
  | request(number: Int)
  | fields(of: Datum, names: List<Text>)
  | computed(text: Text, operands: List<Datum>)
  | outside(Source, Site, Attempt, path: List<Int>)
  | kept_refusal(partner: Text, key: List<Datum>)  // What was its first decision on the key?
  | item(list: Datum, position: Int)
  | size(list: Datum)
  | truth(Datum)
  | saver(Site, path: List<Int>)            // Which attempt got to a checkpoint first?
  | cacher(Site, Attempt, path: List<Int>)  // Whose cached value does an attempt find?

// Any answers at all, so it covers every order of attempts, however they overlap and crash.
pub spec data World { data: List<(Question, Datum)>, numbers: List<(Question, Int)> }

pub spec fn World.datum(self, question: Question) -> Datum {
  opaque
  at = @data.find_where(entry => entry.0 == question) else return []
  @data[at].1
}

pub spec fn World.number(self, question: Question) -> Int {
  opaque
  at = @numbers.find_where(entry => entry.0 == question) else return 0
  @numbers[at].1
}

// What happens outside a loop is the same for each of its items.
pub spec fn path_to(site: Site, path: [Int]) -> [Int] {
  path[..(site.depth + 1).clamp(0, path.size)]
}

pub spec fn World.saver(self, site: Site, path: [Int]) -> Attempt {
  Attempt { number: @number(:saver(site, path_to(site, path))) }
}

pub spec fn World.cacher(self, site: Site, attempt: Attempt, path: [Int]) -> Attempt {
  Attempt { number: @number(:cacher(site, attempt, path_to(site, path))) }
}

pub spec fn World.value(self, term: Term, attempt: Attempt, path: [Int]) -> Datum {
  match term {
    :label(text) | :number(text) => text.bytes
    :request(_) => @datum(:request(path.get(0) else 0))
    :item(list, depth, _) => @datum(:item(@value(list, attempt, path), path.get(depth) else 0))
    :position(depth) => signed_decimal(path.get(depth) else 0)
    :fields(base, names) => @datum(:fields(@value(base, attempt, path), names))
    :computed(text, operands) =>
      @datum(:computed(text, operands.map(operand => @value(operand, attempt, path))))
    :joined(operands) => operands.flat_map(operand => @value(operand, attempt, path))
    :outside(source, site) => @datum(:outside(source, site, attempt, path_to(site, path)))
    :kept_refusal(partner, key) =>
      @datum(:kept_refusal(partner, key.map(part => @value(part, attempt, path))))
    :saved(site, inner) => @value(inner, @saver(site, path), path)
    :cached(site, inner) => @value(inner, @cacher(site, attempt, path), path)
    :unbound => []
  }
}

pub spec data Sent { effect: Effect, path: List<Int>, arguments: List<Datum>, key: List<Datum> }

pub spec data Run {
  sent: List<Sent> = [],
  replaced: List<Sent> = [],  // those whose failure blocks went on to send a call
  has_returned: Bool = false,
}

pub spec fn Run.then(self, next: Run) -> Run {
  if @has_returned { return self }
  Run { ..next, sent: @sent + next.sent, replaced: @replaced + next.replaced }
}

pub spec fn World.run_all(self, acts: [Act], attempt: Attempt, path: [Int]) -> Run {
  last = acts.last() else return Run {}
  @run_all(acts[..acts.size - 1], attempt, path).then(@run(last, attempt, path))
}

pub spec fn World.run(self, act: Act, attempt: Attempt, path: [Int]) -> Run {
  match act {
    :call(effect, on_failure) => {
      arguments = effect.arguments.map(argument => @value(argument, attempt, path))
      key = effect.key.map(part => @value(part, attempt, path))
      sent = Sent { effect, path, arguments, key }
      blocks = @run_all(on_failure, attempt, path)
      Run { sent: [sent], replaced: if blocks.sent.is_empty() { [] } else { [sent] } }.then(blocks)
    }
    :branch(condition, if_true, if_false) => if @is_true(condition, attempt, path) {
      @run_all(if_true, attempt, path)
    } else {
      @run_all(if_false, attempt, path)
    }
    :repeat(list, body) => @run_passes(body, @size(list, attempt, path), attempt, path)
    :stop => Run { has_returned: true }
  }
}

pub spec fn World.is_true(self, condition: Term, attempt: Attempt, path: [Int]) -> Bool {
  @number(:truth(@value(condition, attempt, path))) != 0
}

// A partner may act on any sending that it doesn't refuse, even one that times out.
pub spec fn World.refuses(self, effect: Effect, attempt: Attempt, path: [Int]) -> Bool {
  @is_true(term_of_failure(:refusal, effect), attempt, path)
}

pub spec fn World.size(self, list: Term, attempt: Attempt, path: [Int]) -> Int {
  @number(:size(@value(list, attempt, path)))
}

pub spec fn World.run_passes(self, body: [Act], count: Int, attempt: Attempt, path: [Int]) -> Run {
  if count <= 0 { return Run {} }
  @run_passes(body, count - 1, attempt, path).then(@run_all(body, attempt, path + [count - 1]))
}

// What an attempt at a request sends, in order. One that crashes, or meets a failure that has no
// block, sends just the start of this.
pub spec fn World.sent(self, plan: [Act], request: Int, attempt: Attempt) -> [Sent] {
  @run_all(plan, attempt, [request]).sent
}
