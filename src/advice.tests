// Tests the report's fixes on random handlers: that they work, and that the risky ones say so.
import ./helpers { sections_for }
import ./samples { Handler }

// The paragraphs about a key that's missing, or that's the same for different requests or items.
fn complaints_in(section: Str) -> List<Text> {
  section.split_text("\n\n")
    .filter(paragraph => {
      paragraph.contains("because it has no key") or paragraph.contains("could use one key")
    })
    .map(paragraph => "{paragraph}")
}

// Makes sure that the request has a unique field, and returns it.
fn request_field(handler: Handler, edit lines: List<Text>) -> Text {
  lines[handler.line - 1] = lines[handler.line - 1].replace("(r)", "(r unique id)")
  "r.{handler.unique_field else "id"}"
}

// Returns the part that a fix asks for, once anything that it needs is declared.
fn part_for(wanted: Str, handler: Handler, edit lines: List<Text>) -> Text {
  if wanted.strip_prefix("add ") is some(part) { return part }
  if wanted == "declare `r unique FIELD`, and add that field" {
    return request_field(handler, edit lines)
  }

  start = "declare `unique FIELD` after the list, and add that field of x"
  line = wanted.strip_prefix(start)?.to_int() else panic("odd fix: {wanted}")
  lines[line - 1] = lines[line - 1].replace(`.items {`, `.items unique id {`)
  "x{line}.id"
}

fn follow(paragraph: Str, handler: Handler, edit lines: List<Text>) {
  line = paragraph.split(':').get(1)?.to_int() else panic("no place in:\n{paragraph}")
  for detail in paragraph.lines() {
    fix = detail.strip_prefix("  fix:")?.trim() else continue
    if fix == "add `key (...)`, with a label for this call and the request's unique field" {
      field = request_field(handler, edit lines)
      lines[line - 1].add(" key (\"new\", {field})")
    } else {
      wanted = fix.strip_suffix(" to the key, as a part of its own") else panic("odd fix: {fix}")
      part = part_for(wanted, handler, edit lines)
      lines[line - 1] = "{lines[line - 1].trim_suffix(")")}, {part})"
    }
  }
}

// Returns how many complaints were followed.
fn mend(seed: Int) -> Int {
  sample = samples.make(seed)
  var lines = sample.text.lines().map(line => "{line}"), followed = 0
  for id, section in sections_for(sample.text) {
    for paragraph in complaints_in(section) {
      follow(paragraph, sample.handlers[id], edit lines)
      followed += 1
    }
  }

  mended = lines.join("\n")
  if sections_for(mended).flat_map(complaints_in).first() is some(left) {
    panic("{left}\nin:\n{mended}")
  }

  followed
}

test "doing what the fixes say gives each request and each item a key of its own" {
  expect List.filled_by(1000, mend).sum() > 1000
}

test "for any seed, following the fixes leaves no key missing or repeated" (seed: u32) {
  _ = mend(seed)
}

// Returns each error's paragraph, with the handler that it's about.
fn errors_in(sample: samples.Sample) -> List<(Text, Handler)> {
  var errors = List<(Text, Handler)>()
  for id, section in sections_for(sample.text) {
    for paragraph in section.split_text("\n\n").list()[1..] {
      errors.push((paragraph.trim_end(), sample.handlers[id]))
    }
  }

  errors
}

fn action_on(line: Int?, handler: Handler) -> samples.Action? {
  samples.flattened(handler.body).first_where(statement => statement.line == line)?.action
}

// If the error is at an `if`, and its fix is to save a call's answer, returns that call's line.
fn tested_call(paragraph: Str, handler: Handler) -> Int? {
  line = paragraph.split(':').get(1)?.to_int()
  if action_on(line, handler) is not some(:branch(_, _, _)) { return none }
  fix = try paragraph.cut_text("save the value from line ").1
  saved = fix.cut(' ').0.to_int()
  if action_on(saved, handler) is some(:call(_, _, _, _)) { saved } else { none }
}

test "an error warns of a fallback just when its fix would let an if go by a call's answer" {
  var warned = 0
  for seed in 0..3000 {
    for (paragraph, handler) in errors_in(samples.make(seed)) {
      line = tested_call(paragraph, handler) else {
        expect not paragraph.contains("may still act")
        continue
      }

      advice = "use `on refusal` instead, since p may still act on a retry"
      expect paragraph.ends_with("\n  note:  if this tests whether p.op{line} failed, {advice}")
      warned += 1
    }
  }

  expect warned >= 20
}

test "an error warns of calls in flight just when it's about a key that drops a payment" {
  note = "a new key can repeat a call that's in flight, so let open requests finish first"
  var warned = 0
  for seed in 0..1000 {
    for (paragraph, _) in errors_in(samples.make(seed)) {
      if paragraph.contains("as a duplicate, even with no crash") {
        expect paragraph.ends_with("\n  note:  {note}")
        warned += 1
      } else {
        expect not paragraph.contains(note)
      }
    }
  }

  expect warned >= 1000
}
