import cli
import io
import system
import ./config { Config }
import ./python { Python }
import ./report { Findings }

// Finds calculations that the loops in Python scripts repeat needlessly, and ranks them by how much
// work moving each would save. The scripts are only read.
data Options {
  scripts: Scripts,
  settings: cli.File?,  // a JSON file of loop sizes and pure functions
  explain: Bool,        // also say why other calculations have to stay
}

type Scripts = List<cli.File> where it.size > 0

Options is cli.Cli { scripts as "SCRIPT", settings as "-s --settings FILE" }

data Problem { message: Text }

fn read(file: cli.File) -> List<u8> {
  io.read(file.path()) catch e { fail Problem { message: "{e.unquoted()}" } }
}

fn read_config(file: cli.File?) -> Config {
  given = file else return Config {}
  source = read(given)
  config.parse(source) catch e {
    // The error's own text leaves out keys, which are what an astronomer needs to find the mistake.
    line = e.offset.map(offset => ":{source[..offset].count(byte => byte == '\n') + 1}") else ""
    key = if e.path.is_empty() { "" } else { "{e.path}: " }
    fail Problem { message: "{given.text()}{line}: {key}{e.reason}" }
  }
}

fn examine(file: cli.File, settings: Config) -> Findings {
  path = file.text()
  source = read(file)
  script = Python.lower(source) catch e {
    fail Problem { message: "{path}{e.line.map(line => ":{line}") else ""}: {e.reason}" }
  }

  Findings.new(path, script, settings)
}

// A file is the same whatever path leads to it. One that can't be found only has its path.
type Identity = found(device: Int, inode: Int) | named(Text)

fn identity(file: cli.File) -> Identity {
  // If this fails, so will reading the file, which reports why.
  stat = io.stat(file.path()) catch _ { none }
  if stat is some(found) { :found(found.device, found.inode) } else { :named(file.text()) }
}

fn complain(code: u8, problem: Problem) -> u8 {
  io.report(code, "hoist: {system.unquoted_line(problem.message)}")
}

fn main() -> u8 {
  options = cli.read<Options>("hoist") catch e { return cli.report(e) }
  settings = read_config(options.settings) catch problem { return complain(2, problem) }

  // One unreadable script doesn't hide the advice for the others. A script that's named twice is
  // read once, or its savings would be too.
  var found = List<Findings>(), code: u8 = 0, seen = Set<Identity>()
  for file in options.scripts {
    if not seen.add(identity(file)) { continue }
    findings = examine(file, settings) catch problem {
      code = complain(1, problem)
      continue
    }

    found.push(findings)
  }

  if found.is_empty() { return code }
  io.write_stdout(report.text(found, options.explain)) catch e {
    return io.report(1, "hoist: output was lost: {e}")
  }

  code
}
