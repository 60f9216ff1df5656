// The script's steps, as one word each.
fn outline(source: Str) -> Text {
  script = Python.lower(source)
  words = script.steps.map(step => match step.action {
    :read(id) => script.variables[id].name
    :bind(id) => "{script.variables[id].name}="
    :may_bind(id) => "{script.variables[id].name}:="
    :call(call) => "call{call.method.map(name => ".{name}") else ""}{call.keywords.join(",")}"
    :attribute(name) => ".{name}"
    else => "{step.action}"
  })

  words.filter(word => not word.is_empty()).join(" ")
}

test outline {
  "a[i] * b.c"    => "a i item b .c arithmetic discard"
  "2 * -3"        => "constant constant constant constant discard"
  "[0] * n"       => "constant collection n repetition discard"
  "a.mean(*b)"    => "a b next call.mean discard"
  "f(out=a)"      => "f a callout discard"
  "a if b else c" => "b discard a c choice discard"
  "not (a := b)"  => "b a:= scalar discard"
}

test "a step's source is found by bytes, whatever the file's encoding and line ends" {
  script = Python.lower(concat(["# coding: latin-1\r\n'", [0xb5], "'; (a *\r\n  b)\r\n"]))
  step = script.steps.first_where(step => step.action is :arithmetic) else panic("no product")
  expect script.quote(step.span) == "a * b" and step.span.line == 2
}

test "what Python can't parse is refused" {
  expect Python.lower("a\nb +") fails Unreadable { line: 2, reason: "invalid syntax" }
  expect Python.lower([0xff, 0xfe]) fails Unreadable { .. }
  expect Python.lower([0]) fails Unreadable { .. }
  expect Python.lower("# coding: rot13\na") fails Unreadable { .. }
  expect Python.lower("a" + " + a".repeat(100_000)) fails Unreadable { .. }
}

test "a long sum that Python can parse is read" {
  expect Python.lower("a" + " + a".repeat(2000)).steps.size == 4002
}
