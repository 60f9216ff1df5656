import json

test "every part of the file is optional" {
  expect parse("\{}") == Config {}

  config = parse(`{"pure": {"numpy.median": {"cost": 900, "returns": "number"}, "f": {"cost": 0}}}`)
  expect config.pure["numpy.median"] == Pure { cost: 900, returns: :number }
  expect config.pure["f"] == Pure { cost: 0 }
}

test "a mistake in the file is refused" {
  source = each(
    `{"loop": {}}`,
    `{"loops": {"x": 0}}`,
    `{"loops": {"x": 1, "x": 2}}`,
    `{"pure": {"f": {}}}`,
    `{"pure": {"f": {"cost": -1}}}`,
    `{"pure": {"f": {"cost": 1, "returns": "list"}}}`,
    `[]`,
  )
  expect parse(source) fails json.Error { .. }
}

test "a loop's size comes from its line, then its code, then its names, and is otherwise guessed" {
  config = parse(`{"loops": {"a.py:3": 7, "frames": 500, "frame": 2}}`)
  expect config.loop_size("a.py:3", 4, ["frames"]).size == 7
  expect config.loop_size("a.py:4", 4, ["frames"]).size == 4
  expect config.loop_size("b.py:3", none, ["other", "frames", "frame"])
    == Estimate { size: 500, is_guess: false }

  expect config.loop_size("b.py:3", none, ["x"]) == Estimate { size: 10, is_guess: true }
}
