import json

test "every part of the settings file is optional" {
  expect parse("\{}") == Config {}

  config = parse(`{"pure": {"numpy.median": {"cost": 900, "returns": "number"}, "f": {"cost": 0}}}`)
  expect config.pure["numpy.median"] == Pure { cost: 900, returns: :number }
  expect config.pure["f"] == Pure { cost: 0 }
}

test "a mistake in the settings file is refused" {
  source = each(
    `{"loop": {}}`,
    `{"loops": {"x": 0}}`,
    `{"loops": {"x": 1, "x": 2}}`,
    `{"pure": {"f": {}}}`,
    `{"pure": {"f": {"cost": -1}}}`,
    `{"pure": {"f": {"cost": 1, "returns": "list"}}}`,
    `[]`,
  )
  expect parse(source) fails json.Error { .. }
}

test "a loop's size comes from its line, then its code, then its names, and is otherwise guessed" {
  config = parse(`{"loops": {"a.py:3": 7, "frames": 500, "frame": 2}}`)
  expect config.loop_size("a.py:3", 4, ["frames"]).size == 7
  expect config.loop_size("a.py:4", 4, ["frames"]).size == 4
  expect config.loop_size("b.py:3", none, ["other", "frames", "frame"])
    == Estimate { size: 500, is_guess: false }

  expect config.loop_size("b.py:3", none, ["x"]) == Estimate { size: 10, is_guess: true }
}

// `data` ends with `a`, as `rerun.py` does with `run.py`.
table Folder | written: Str {
  a          | "a/"
  longer     | "data/"
  here       | "./"
  above      | "../"
}

type Folders = List<Folder> where it.size <= 3
data LoopKey { folders: Folders, size: LoopSize }

fn place_in(folders: [Folder], file_and_line: Str) -> Text {
  "{folders.map(folder => folder.written).join("")}{file_and_line}"
}

fn named(folders: [Folder]) -> List<Folder> { folders.filter(folder => folder != :here) }

test "of the keys that a path ends with, the most folders win, and then the larger size" (
  path: Folders,
  drawn: List<LoopKey>,
) {
  keys = Map.of(drawn, key => (place_in(key.folders, "run.py:2"), key))
  config =
    parse(json.encode(Config { loops: Map.of_pairs(keys.map((text, key) => (text, key.size))) }))
  best = keys.values()
    .filter(key => named(path).last_items(named(key.folders).size) == named(key.folders))
    .map(key => (named(key.folders).size, key.size))
    .max()
  expect config.loop_size(place_in(path, "run.py:2"), 4, []).size == (best?.1 else 4)
  for other in ["rerun.py:2", "run.py:22"] {
    expect config.loop_size(place_in(path, other), none, []).is_guess
  }
}

test "a key that starts at the root only matches that whole path" {
  config = parse(`{"loops": {"/a/run.py:2": 7, "a/run.py:2": 500}}`)
  expect config.loop_size("/a/run.py:2", none, []).size == 7
  expect config.loop_size(each("a/run.py:2", "/old/a/run.py:2"), none, []).size == 500
}

test "code in a key isn't taken for a path" {
  config = parse(`{"loops": {"n // 2": 7, "n / 2": 500}}`)
  expect config.loop_size("a.py:1", none, ["n // 2"]).size == 7
}
