import ./samples

fn in_handler(body: Str) -> Text { "handler h(r) \{\n{body}\n\}" }

fn first_action(body: Str) -> Action { parse(in_handler(body))[0].body[0].action }

fn refusal(text: Str) -> Text {
  _ = parse(text) catch e { return "{e.place.line}:{e.place.column}: {e.message}" }
  "accepted"
}

test "a file holds handlers, and a request may have a unique field" {
  handlers = parse(`handler pay(order unique id) {} handler ping(r) { return }`)
  expect handlers.map(handler => (handler.name.text, handler.request.unique_field))
    == [("pay", "id"), ("ping", none)]
}

test "declarations come before a file's first handler, and hold for all of its handlers" {
  (pix, ted, ping) = ("partner pix keeps refusals", "partner if keeps refusals", `handler p(r) {}`)
  handlers = parse("{pix}\n{ted} {pix}\n{ping} {ping}")
  expect handlers.size == 2 and handlers.all(one => one.keepers.value == ["pix", "if", "pix"])
  expect refusal("{ping}\n{pix}\n{ping}") == "2:1: a declaration must come before the first handler"
  expect refusal(in_handler(pix)) == "2:1: expected a statement or `\}`, but found `partner`"
  expect refusal(pix) == "1:27: expected `handler`, but found the end of the file"
  expect refusal("partner\n{ping}") == "2:1: expected a partner's name, but found `handler`"
  expect refusal("partner pix keeps\n{ping}") == "2:1: expected `refusals`, but found `handler`"
}

test "the words of declarations and failure blocks are still good names" {
  word = each("partner", "keeps", "refusals", "on", "refusal", "timeout")
  text = `
    partner _ keeps refusals
    handler _(_ unique _) {
      call _._(_) key (_._) on refusal { save _ return _ }
      let a = _
    }
    `
  expect parse(text.replace("_", word))[0].body.size == 2
}

test "a call has arguments, a key and an answer" {
  :call(call, some((storage, name))) =
    first_action(`save a = call bank.pay(r.x, 2,) key ("p", key)`) else panic("not a call")
  expect (call.partner, call.operation, call.arguments.size) == ("bank", "pay", 2)
  expect call.key.map(part => part.form) == [:label("p"), :name("key")]
  expect storage == :checkpoint and name.text == "a"
}

test "a call may have a block for each failure, once, in either order" {
  (refused, late) = (`on refusal { save r return }`, `on timeout { return }`)
  start = each("call p.op()", "call p.op() key (r)\n", "let a = call p.op()")
  blocks = each("{refused} {late}", "{late}\n{refused}")
  :call(call, _) = first_action("{start} {blocks}") else panic("not a call")
  expect call.on_refusal?.body.size == 2 and call.on_timeout?.body.size == 1
}

test "a failure block that's repeated, unknown or after anything but a call is refused" {
  expect refusal(in_handler(`call p.op() on refusal {} on timeout {} on refusal {}`))
    == "2:41: this call already has an `on refusal` block"
  expect refusal(in_handler(`call p.op() on timeout {} on timeout {}`))
    == "2:27: this call already has an `on timeout` block"
  expect refusal(in_handler(`call p.op() on error {}`))
    == "2:16: expected `refusal` or `timeout`, but found `error`"
  expect refusal(in_handler(`call p.op() on timeout {} key (r)`))
    == "2:27: expected a statement or `\}`, but found `key`"
  expect refusal(in_handler(`let a = r on timeout {}`))
    == "2:11: expected a statement or `\}`, but found `on`"
}

test "an expression keeps every operand, and its text on one line" {
  :define(_, _, value) =
    first_action("let a = not r.x   # why\n  and (1 + now()) > -2.5") else panic("not a definition")
  expect value.text == "not r.x and (1 + now()) > -2.5"
  :computed(operands) = value.form else panic("not computed")
  expect operands.map(operand => operand.text) == ["not r.x", "1 + now()", "-2.5"]
}

// The operands of a value that's a sum at its top.
fn summands(text: Str) -> List<Text> {
  :define(_, _, value) = first_action("let a = {text}") else panic("not a definition")
  if value.form is :sum(operands) { operands.map(operand => operand.text) } else { [] }
}

test "a sum's operands are what binds tighter than +" {
  expect summands(`"a" + r.id + 1`) == [`"a"`, "r.id", "1"]
  expect summands(`("a" + r.id) + (1 + r)`) == [`"a" + r.id`, "1 + r"]
  expect summands(`"a" + r.id * 2 % 3 + -r / 4 + not r`)
    == [`"a"`, "r.id * 2 % 3", "-r / 4", "not r"]
  expect summands(`"a" + if r then 1 else 2 + r.id`) == [`"a"`, "if r then 1 else 2 + r.id"]
}

test "a value with a looser operator, or a minus, isn't a sum" {
  operator = each("-", "==", "!=", "<", "<=", ">", ">=", "and", "or")
  expect summands(each(`"a" + r.id _ 1`, `1 _ "a" + r.id`).replace("_", operator)) == []
}

test "a quoted text is told from a number" {
  :call(call, _) = first_action(`call p.op() key ("1", 1)`) else panic("not a call")
  expect call.key.map(part => part.form) == [:label("1"), :number("1")]
}

test "else if is a branch inside the else" {
  :branch(_, _, [inner]) =
    first_action(`if r.a {} else if r.b {} else { save r }`) else panic("not a branch")
  expect inner.action is :branch(_, [], [_])
}

test "a loop may name its position and a unique field" {
  :repeat(found) = first_action(`for n, item in r.items unique id {}`) else panic("not a loop")
  expect found.position?.text == "n" and found.item.name.text == "item"
  expect found.item.unique_field == "id" and found.list.text == "r.items"
}

test "a mistake is refused with its place" {
  expect refusal("# empty") == "1:1: expected `handler`, but found the end of the file"
  expect refusal(`handler h(r) {`)
    == "1:15: expected a statement or `\}`, but found the end of the file"
  expect refusal(in_handler("let a")) == "3:1: expected `=`, but found `\}`"
  expect refusal(in_handler("let if = 1")) == "2:5: expected a name, but found `if`"
  expect refusal(in_handler("let a = 1 + call b.c()")) == "2:13: expected a value, but found `call`"
  expect refusal(in_handler("call b.c(1 2)")) == "2:12: expected `,` or `)`, but found `2`"
  expect refusal(in_handler("call b.c() key ()")) == "2:16: a key needs at least one part"
  expect refusal(in_handler("let a = uuid(1)")) == "2:9: `uuid` takes no arguments"
  expect refusal(in_handler("let a = lookup()")) == "2:9: `lookup` takes at least one argument"
  expect refusal(in_handler("let a = today()")).starts_with("2:9: there's no function `today`")
}

test "deep nesting is refused, and doesn't overflow the stack" {
  expect refusal(in_handler("let a = " + "(".repeat(5000))) == "2:1009: this is nested too deeply"
  expect refusal(in_handler("if r \{\n".repeat(5000))) == "1002:1: this is nested too deeply"
}

test "a line that ends in a dot doesn't take the next line's return for a field" {
  expect refusal(in_handler("if now() > r.deadline \{\n  let reason = r.\n  return\n\}"))
    == "4:3: expected a field's name, but found `return`"
}

test "a field may be a reserved word, and a path may go on over several lines" {
  path = each("r.return", "r\n  .return", "r.\n  payer")
  :define(_, _, value) = first_action("let a = {path}") else panic("not a definition")
  expect value.form is :fields(_, [_])
}

// The lines on which a statement or a call starts.
fn lines_of(block: [Statement]) -> List<Int> {
  block.flat_map(statement => {
    inner: List<Int> = match statement.action {
      :call(call, _) => [call.place.line] + [call.on_timeout, call.on_refusal].flat_map(lines_in)
      :branch(_, if_true, if_false) => lines_of(if_true) + lines_of(if_false)
      :repeat(each_item) => lines_of(each_item.body)
      :define(_, _, _) | :store(_, _) | :stop(_) => []
    }

    inner + [statement.place.line]
  })
}

fn lines_in(block: FailureBlock?) -> List<Int> {
  if block is some(written) { lines_of(written.body) + [written.place.line] } else { [] }
}

fn statement_lines(text: Str) -> Set<Int> {
  Set.of(parse(text).flat_map(handler => lines_of(handler.body)))
}

test "a line that's cut short is refused, or leaves every other line's statement in place" {
  text = samples.make(each(0..100)).text
  whole = statement_lines(text)
  for token in tokens.split(text) {
    Place { line, column } = token.place
    var lines = text.lines()
    lines[line - 1] = lines[line - 1][..column - 1]
    kept = statement_lines(lines.join("\n")) catch _ { continue }
    expect whole.all(other => other == line or kept.has(other))
  }
}
