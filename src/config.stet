// What the astronomers know and the scripts don't say: loop sizes, and which functions are pure.
import json { Json }
import ./savings { Cost, LoopSize }

// What a pure function gives back. An `array` is a new array of numbers that shares no memory.
pub type Returns = number | array

// `cost` is in operations, where a multiplication is 1. If `returns` is left out, the result may be
// anything, including one of the arguments or a view of it.
pub data Pure { cost: Cost, returns: Returns? = none }

pub data Config {
  loops: Map<Text, LoopSize> = Map(),
  pure: Map<Text, Pure> = Map(),

  // Parameters, as FUNCTION.PARAMETER, that are arrays of numbers which nothing else refers to.
  separate_arrays: List<Text> = [],
}

pub Config is Json

// A misspelled key is an error, since ignoring it would quietly change the advice.
pub fn parse(source: [u8]) -> Config { json.decode_strict<Config>(source) }

pub const guessed_size = 10

pub data Estimate { size: LoopSize, is_guess: Bool }

// `place` is the loop's FILE:LINE, `literal` is the size that its code spells out, and `names` are
// the other keys that it answers to, best first.
pub fn Config.loop_size(self, place: Str, literal: LoopSize?, names: [Text]) -> Estimate {
  by_name = names.filter_map(name => @loops.get(name)).first()
  size = (@loops.get(place) else literal else by_name)
    else return Estimate { size: guessed_size, is_guess: true }

  Estimate { size, is_guess: false }
}
