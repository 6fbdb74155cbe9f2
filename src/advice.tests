// Tests the report's fixes on random handlers: that they work, and that the risky ones say so.
import ./paragraphs { Paragraph, line_named_in }
import ./samples { Handler }

// A file's errors about a key that's missing, or that's the same for different requests or items.
fn complaints_about(file: Str) -> List<Paragraph> {
  paragraphs.printed_for(file).filter(paragraph => {
    paragraph.text.contains("because it has no key") or paragraph.text.contains("could use one key")
  })
}

// Makes sure that the request has a unique field, and returns it.
fn request_field(handler: Handler, edit lines: List<Text>) -> Text {
  lines[handler.line - 1] = lines[handler.line - 1].replace("(r)", "(r unique id)")
  "r.{handler.unique_field else "id"}"
}

// Returns the part that a fix asks for, once anything that it needs is declared.
fn part_for(wanted: Str, handler: Handler, edit lines: List<Text>) -> Text {
  if wanted.strip_prefix("add ") is some(part) { return part }
  if wanted == "declare `r unique FIELD`, and add that field" {
    return request_field(handler, edit lines)
  }

  start = "declare `unique FIELD` after the list, and add that field of x"
  line = wanted.strip_prefix(start)?.to_int() else panic("odd fix: {wanted}")
  lines[line - 1] = lines[line - 1].replace(`.items {`, `.items unique id {`)
  "x{line}.id"
}

fn follow(paragraph: Paragraph, handler: Handler, edit lines: List<Text>) {
  line = paragraph.line()
  for fix in paragraph.details("fix") {
    if fix == "add `key (...)`, with a label for this call and the request's unique field" {
      field = request_field(handler, edit lines)
      lines[line - 1].add(" key (\"new\", {field})")
    } else {
      wanted = fix.strip_suffix(" to the key, as a part of its own") else panic("odd fix: {fix}")
      part = part_for(wanted, handler, edit lines)
      lines[line - 1] = "{lines[line - 1].trim_suffix(")")}, {part})"
    }
  }
}

// Returns how many complaints were followed.
fn mend(seed: Int) -> Int {
  sample = samples.make(seed)
  complaints = complaints_about(sample.text)
  var lines = sample.text.lines().map(line => "{line}")
  for complaint in complaints {
    follow(complaint, sample.handlers[complaint.handler], edit lines)
  }

  mended = lines.join("\n")
  if complaints_about(mended).first() is some(left) { panic("{left.text}\nin:\n{mended}") }
  complaints.size
}

test "doing what the fixes say gives each request and each item a key of its own" {
  expect List.filled_by(1000, mend).sum() > 1000
}

test "for any seed, following the fixes leaves no key missing or repeated" (seed: u32) {
  _ = mend(seed)
}

fn action_on(line: Int, handler: Handler) -> samples.Action? {
  samples.flattened(handler.body).first_where(statement => statement.line == line)?.action
}

// If the error is at an `if`, and its fix is to save a call's answer, returns that call's line.
fn tested_call(paragraph: Paragraph, handler: Handler) -> Int? {
  if action_on(paragraph.line(), handler) is not some(:branch(_, _, _)) { return none }
  fix = try paragraph.detail("fix")
  if not fix.starts_with("save the value from line ") { return none }
  saved = line_named_in(fix)
  if action_on(saved, handler) is some(:call(_, _, _, _)) { saved } else { none }
}

test "an error warns of a fallback just when its fix would let an if go by a call's answer" {
  var warned = 0
  for seed in 0..3000 {
    sample = samples.make(seed)
    for paragraph in paragraphs.printed_for(sample.text) {
      line = tested_call(paragraph, sample.handlers[paragraph.handler]) else {
        expect not paragraph.text.contains("may still act")
        continue
      }

      advice = "use `on refusal` instead, since p may still act on a retry"
      expect paragraph.text.ends_with(
        "\n  note:  if this tests whether p.op{line} failed, {advice}"
      )
      warned += 1
    }
  }

  expect warned >= 20
}

test "an error warns of calls in flight just when it's about a key that drops a payment" {
  note = "a new key can repeat a call that's in flight, so let open requests finish first"
  var warned = 0
  for seed in 0..1000 {
    for paragraph in paragraphs.printed_for(samples.make(seed).text) {
      if paragraph.text.contains("as a duplicate, even with no crash") {
        expect paragraph.text.ends_with("\n  note:  {note}")
        warned += 1
      } else {
        expect not paragraph.text.contains(note)
      }
    }
  }

  expect warned >= 1000
}
