// What the astronomers know and the scripts don't say: loop sizes, and which functions are pure.
import json { Json }
import printf
import ./references { Name }
import ./savings { Cost, LoopSize }

// What a pure function gives back. An `array` is a new array of numbers that shares no memory.
pub type Returns = number | array

// `cost` is in operations, where a multiplication is 1. If `returns` is left out, the result may be
// anything, including one of the arguments or a view of it.
pub data Pure { cost: Cost, returns: Returns? = none }

pub data Config {
  loops: Map<Text, LoopSize> = Map(),  // `parse` puts the keys in their standard spelling
  pure: Map<Text, Pure> = Map(),

  // Parameters, as FUNCTION.PARAMETER, that are arrays of numbers which nothing else refers to.
  separate_arrays: List<Text> = [],
}

pub Config is Json

// A misspelled key is an error, since ignoring it would quietly change the advice.
pub fn parse(source: [u8]) -> Config {
  written = json.decode_strict<Config>(source)

  // Two spellings of one place are a tie, which the larger size wins.
  var loops = Map<Text, LoopSize>()
  for key, size in written.loops {
    edit largest = loops.get_or_insert(standard_key(key), size)
    largest = max(largest, size)
  }

  Config { ..written, loops }
}

// A key that doesn't end with a line's number is code, such as n // 2, and is left as it is.
fn standard_key(key: Str) -> Text {
  is_place = key.cut_last(':').1 is some(line) and line.parse_digits(10) is not none
  if is_place { parts_of(key).join("/") } else { key }
}

// A place's folders and then its FILE:LINE, in the characters that the report shows. The root is a
// folder with no name.
fn parts_of(place: Str) -> List<Text> {
  var parts = place.split('/')
    .filter(part => part is not "" | ".")
    .map(part => printf.replace_control_chars(part))
  if place.starts_with("/") { parts.insert(0, "") }
  parts
}

pub fn Config.declaration(self, name: Name) -> Pure? {
  @pure.get(name.full) else @pure.get(name.written)
}

pub const guessed_size = 10

pub data Estimate { size: LoopSize, is_guess: Bool }

// `place` is the loop's PATH:LINE, `literal` is the size that its code spells out, and `names` are
// the other keys that it answers to, best first.
pub fn Config.loop_size(self, place: Str, literal: LoopSize?, names: [Text]) -> Estimate {
  parts = parts_of(place)
  endings = List.filled_by(parts.size, at => parts[at..].join("/"))
  by_place = endings.filter_map(ending => @loops.get(ending)).first()
  by_name = names.filter_map(name => @loops.get(name)).first()
  size = (by_place else literal else by_name)
    else return Estimate { size: guessed_size, is_guess: true }

  Estimate { size, is_guess: false }
}
