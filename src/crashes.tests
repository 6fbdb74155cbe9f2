// Acts out each crash that a report describes, from the words that its reader sees. The attempts
// are steered down every path that they could need, so nothing depends on luck.
import ./model { Attempt, Engine, Spot }
import ./paragraphs { Paragraph, line_named_in }
import ./samples { Handler, Sample }

// A paragraph of the report. Its line is that of the call or the decision that it's about.
data Story { line: Int, crash_line: Int, first: Text?, retry: Text, harm: Text? }

// Returns none for a shared key, which does its harm without a crash.
fn story_in(paragraph: Paragraph) -> Story? {
  if paragraph.detail("harm") is some(harm) and harm.ends_with("with no crash") { return none }
  crash = paragraph.detail("crash") else panic("no crash point in:\n{paragraph.text}")
  crash_line = line_named_in(crash)
  moment = "once p has accepted the call, and before the handler replies"
  if crash != "after p.op{crash_line} on line {crash_line}, {moment}" {
    panic("odd crash: {crash}")
  }

  Story {
    line: paragraph.line(),
    crash_line,
    first: paragraph.detail("first"),
    retry: paragraph.detail("retry") else panic("no retry in:\n{paragraph.text}"),
    harm: paragraph.detail("harm"),
  }
}

// The engine after a first attempt has crashed.
data Crash { engine: Engine, first: Attempt, spot: Spot }

fn steered(before: Engine, handler: Handler, number: Int, route: [Bool]) -> Attempt {
  var engine = copy before
  engine.run(handler, Attempt { request: 0, number, route: copy route })
}

fn new_engine() -> Engine { Engine { world: 0, is_coarse: false } }

// Returns attempts that between them get everywhere that one can after `start`, while it `may`.
// What can happen next depends only on the spot, so each spot is left just once in each direction.
fn explore(
  engine: Engine,
  handler: Handler,
  number: Int,
  start: [Bool],
  may: fn(Attempt) -> Bool,
) -> List<Attempt> {
  var attempts = List<Attempt>(), routes: List<List<Bool>> = [copy start], seen = Set<Spot>()
  while routes.pop() is some(route) {
    attempt = steered(engine, handler, number, route)
    if not may(attempt) { continue }
    if attempt.stopped_at is some(spot) and not seen.has(spot) {
      seen.add(spot)
      routes += [route + [true], route + [false]]
    }

    attempts.push(attempt)
  }

  attempts
}

// Crashes a first attempt at each spot where it can send a line's call, once `start` is decided.
fn crashes_after(handler: Handler, start: [Bool], line: Int) -> List<Crash> {
  var crashes = List<Crash>()
  for attempt in explore(new_engine(), handler, 0, start, _ => true) {
    for sent in attempt.sent {
      if sent.spot.line != line or crashes.any(crash => crash.spot == sent.spot) { continue }
      var engine = new_engine()
      plan = Attempt { request: 0, number: 0, route: attempt.route, crash_after: sent.spot }
      first = engine.run(handler, plan)
      engine.cache.clear()
      if first.decided.size >= start.size { crashes.push(Crash { engine, first, spot: sent.spot }) }
    }
  }

  crashes
}

// The retry goes the same way, and sends the call again as the story says.
fn shows_resending(handler: Handler, story: Story) -> Bool {
  crashes = crashes_after(handler, [], story.crash_line)
  story.line == story.crash_line and not crashes.is_empty() and crashes.all(crash => {
    route = crash.first.decided.map(decided => decided.outcome)
    retry = steered(crash.engine, handler, 1, route)
    at = crash.first.sent.size - 1
    (once, again) = (crash.first.sent[at], retry.sent[at])
    once.spot == again.spot and match story.retry {
      "sends it again, and p can't tell that it's a duplicate" => again.key.is_empty()
      "makes a different key, so p acts on the call a second time" => again.key != once.key
      "is ignored as a duplicate, and goes on with values that p didn't use" =>
        not once.key.is_empty() and again.key == once.key and again.arguments != once.arguments
      else => false
    }
  })
}

// A retry can't decide otherwise where it has the value that the first attempt had.
fn is_possible(retry: Attempt, first: Attempt) -> Bool {
  retry.decided.all(
    now => first.decided.all(
      then => (now.spot, now.value) != (then.spot, then.value) or now.outcome == then.outcome
    )
  )
}

// The first attempt has `outcome` at the story's line and crashes. The retry has the opposite one,
// and can end without the call. If there's an `other_line`, some such retry sends its call.
fn shows_detour(handler: Handler, story: Story, outcome: Bool, other_line: Int?) -> Bool {
  for approach in explore(new_engine(), handler, 0, [], _ => true) {
    if approach.stopped_at?.line != story.line { continue }
    route = approach.decided.map(decided => decided.outcome)
    for crash in crashes_after(handler, route + [outcome], story.crash_line) {
      detour = route + [not outcome]
      skips = explore(crash.engine, handler, 1, detour, retry => {
        is_possible(retry, crash.first) and not retry.sent.any(sent => sent.spot == crash.spot)
      })

      if not skips.any(retry => retry.stopped_at is none) { continue }
      if other_line is none { return true }
      for retry in explore(crash.engine, handler, 1, detour, one => is_possible(one, crash.first)) {
        if retry.sent[approach.sent.size..].any(sent => sent.spot.line == other_line) {
          return true
        }
      }
    }
  }

  false
}

// There's a harm just if the story is about a failure block, and its call is inside that block.
fn harm_of(handler: Handler, story: Story) -> Text? {
  for failed in samples.flattened(handler.body) {
    :call(_, _, _, blocks) = failed.action else continue
    block = blocks.first_where(one => one.line == story.line) else continue
    if samples.flattened(block.body).any(inner => inner.line == story.crash_line) {
      return "p may act on p.op{failed.line} even though p.op{story.crash_line} was sent"
    }
  }

  none
}

fn is_true(handler: Handler, story: Story) -> Bool {
  if story.harm != harm_of(handler, story) { return false }
  call = "p.op{story.crash_line}"
  if story.retry == "finds items added, gone or moved, so {call} may be repeated or skipped" {
    return [true, false].any(has_item => shows_detour(handler, story, has_item, none))
  }

  first = story.first else return shows_resending(handler, story)
  outcome = first.starts_with("finds it true")
  if first != "finds it {outcome}, and goes on to send {call}" { return false }
  sequel = story.retry.strip_prefix("finds it {not outcome}, and ") else return false
  if sequel == "may carry on as if {call} had never been sent" {
    return shows_detour(handler, story, outcome, none)
  }

  other = line_named_in(sequel)
  sequel == "may also send p.op{other} on line {other}"
    and shows_detour(handler, story, outcome, other)
}

// Returns the stories, and panics at one that can't happen.
fn act_out(sample: Sample) -> List<Story> {
  var stories = List<Story>()
  for paragraph in paragraphs.printed_for(sample.text) {
    story = story_in(paragraph) else continue
    handler = sample.handlers[paragraph.handler]
    if not is_true(handler, story) { panic("{paragraph.text}\nin:\n{sample.text}") }
    stories.push(story)
  }

  stories
}

test "crashing where the report says makes the retry do what the report says" {
  set_time_limit(120s)
  first_seed = each(0..6) * 250
  stories = List.filled_by(250, n => first_seed + n).flat_map(seed => act_out(samples.make(seed)))
  for kind in ["again", "different key", "ignored", "also send", "carry on", "items added"] {
    expect stories.count(story => story.retry.contains(kind)) >= 10
  }

  expect stories.count(story => story.harm is not none) >= 10
}

test "for any seed, each crash in the report can be acted out" (seed: u32) {
  _ = act_out(samples.make(seed))
}
