import ./config { Config, Pure, Returns }

// Settings that declare each of these words a pure function, which costs 5.
pub fn declaring(names: Str, returns: Returns? = none) -> Config {
  Config { pure: Map.of(names.words().list(), name => (copy name, Pure { cost: 5, returns })) }
}
