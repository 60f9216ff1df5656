// Words the advice for an astronomer.
import printf
import ./advice { Advice, Ranked, Suggestion }
import ./effects { Thing }
import ./moves { Analysis, Caution, Obstacle }
import ./config { Config }
import ./python { NamedStep, Script }

// One script, and all that was found in it.
pub type Findings { path: Text, analysis: Analysis, advice: Advice }
  claim @analysis.has_sound_departures()
  claim every suggestion in @advice.suggestions { suggestion.is_sound(@analysis) }

pub fn Findings.new(path: Str, take script: Script, settings: Config) -> Findings {
  analysis = Analysis.new(script, settings)
  Findings { path, advice: advice.advise(analysis, settings, path), analysis }
}

pub fn text(scripts: [Findings], explains: Bool) -> Text {
  ranked = rank_all(scripts)
  var paragraphs = describe_all(scripts, ranked)
  if ranked.is_empty() {
    paragraphs.push(["No repeated work was found that's safe to move."])
  }

  held_back = scripts.flat_map(findings => findings.explanations())
  if explains and not held_back.is_empty() {
    paragraphs.push(["These look repeated, but have to stay:"])
    paragraphs.extend(held_back)
  } else if not held_back.is_empty() {
    count = held_back.size.with_noun("calculation looks", "calculations look")
    paragraphs.push(["{count} repeated but can't move. Add --explain to see why."])
  }

  guessed = scripts.flat_map(findings => findings.guessed_loops())
  if not guessed.is_empty() {
    heading =
      "The settings give no size for these loops, so {config.guessed_size} passes were assumed:"
    paragraphs.push([heading] + guessed)
  }

  // A script's strings and comments could hold codes that a terminal would obey.
  paragraphs
    .map(lines => lines.map(line => "{printf.replace_control_chars(line)}\n").join(""))
    .join("\n")
}

// Whether these are all of the scripts' suggestions and no others, with the largest saving first.
spec fn is_ranking(ranked: [Ranked], scripts: [Findings]) -> Bool {
  ranked.size == scripts.sum(findings => findings.advice.suggestions.size)
    and (every entry in ranked { is_from(entry, scripts) })
    and (every script, findings in scripts {
      every suggestion in findings.advice.suggestions {
        any entry in ranked { entry.script == script and entry.suggestion == suggestion }
      }
    })
    and every at in 1..ranked.size { may_precede(ranked[at - 1], ranked[at], scripts) }
}

// Equal savings are in the order of the scripts, and then of their code.
spec fn may_precede(a: Ranked, b: Ranked, scripts: [Findings]) -> Bool {
  if a.suggestion.saving.value() != b.suggestion.saving.value() {
    return a.suggestion.saving.value() > b.suggestion.saving.value()
  }

  if a.script != b.script { return a.script < b.script }
  start_of(a, scripts) <= start_of(b, scripts)
}

spec fn start_of(entry: Ranked, scripts: [Findings]) -> Int {
  findings = scripts.get(entry.script) else return 0
  findings.analysis.script.steps.get(entry.suggestion.root)?.span.start else 0
}

spec fn is_from(entry: Ranked, scripts: [Findings]) -> Bool {
  entry.script < scripts.size and scripts[entry.script].advice.suggestions.has(entry.suggestion)
}

fn rank_all(scripts: [Findings]) -> List<Ranked> {
  claim is_ranking(result, scripts)

  var all = List<Ranked>()
  for script, findings in scripts {
    invariant all.size == scripts[..script].sum(done => done.advice.suggestions.size)
    invariant every entry in all {
      is_from(entry, scripts) and entry.start == start_of(entry, scripts)
    }

    invariant every done in 0..script {
      every suggestion in scripts[done].advice.suggestions {
        any entry in all { entry.script == done and entry.suggestion == suggestion }
      }
    }

    steps = findings.analysis.script.steps
    all.append(findings.advice.suggestions.map(suggestion => Ranked {
      script,
      start: steps[suggestion.root].span.start,
      suggestion,
    }))
  }

  advice.rank(all)
}

// A paragraph for each suggestion, in order.
fn describe_all(scripts: [Findings], ranked: [Ranked]) -> List<List<Text>> {
  proved require is_ranking(ranked, scripts)
  claim result.size == ranked.size
  claim every at, entry in ranked {
    scripts[entry.script].presents(result[at], at + 1, entry.suggestion)
  }

  // For each expression, the ranks of its parts that are suggested on their own.
  var parts = Map<(Size, Size), List<Int>>()
  for at, entry in ranked {
    if entry.suggestion.part_of is some(whole) {
      parts.get_or_insert((entry.script, whole), []).push(at + 1)
    }
  }

  var paragraphs = List<List<Text>>()
  for at, entry in ranked {
    part_ranks = parts.get((entry.script, entry.suggestion.root)) else List()
    paragraphs.push(scripts[entry.script].describe(at + 1, entry.suggestion, part_ranks))
  }

  paragraphs
}

// Whether the lines name the suggestion's own expression, the last loop that it may leave, and
// then all the named steps that have to go with it.
spec fn Findings.presents(self, lines: [Text], rank: Int, suggestion: Suggestion) -> Bool {
  loops = @analysis.loops_around(suggestion.root)
  left = suggestion.move.left
  lines.size >= 3
    and 1 <= left <= loops.size
    and lines[0] == @title(rank, suggestion.root)
    and lines[2] == @instruction(left, loops[left - 1])
    and any needs: List<NamedStep> {
      @lists(lines, needs) and @analysis.are_enough(needs, suggestion.root, loops[left - 1])
    }
}

spec fn Findings.lists(self, lines: [Text], needs: [NamedStep]) -> Bool {
  lines.size >= 3 + needs.size and every at, named in needs { lines[3 + at] == @need(named) }
}

fn Findings.describe(self, rank: Int, suggestion: Suggestion, part_ranks: [Int]) -> List<Text> {
  // **Printed.** No suggestion is put into words unless it's safe, and goes as far as it can.
  proved require suggestion.is_sound(@analysis)
  claim @presents(result, rank, suggestion)

  nest = @analysis.nest(suggestion.root)
  left = suggestion.move.left
  unit = if suggestion.saving.to_int() == 1 { "operation" } else { "operations" }
  others = if part_ranks.is_empty() {
    ""
  } else {
    ", on top of {part_ranks.map(part => "#{part}").join(" and ")}"
  }

  var lines: List<Text> = [
    @title(rank, suggestion.root),
    "   Saves about {suggestion.saving.decimal().with_commas()} {unit}{others}.",
    @instruction(left, nest[left - 1]),
  ]

  needs = @analysis.needs(suggestion.root, nest[left - 1])
  lines.append(needs.map(named => @need(named)))
  if suggestion.move.obstacle is some(obstacle) {
    lines.push(@stays(suggestion.root, nest[left], obstacle))
  }

  lines.append(@caution_lines(needs.map(named => named.value) + [suggestion.root], nest[left - 1]))
  lines
}

fn Findings.title(self, rank: Int, root: Size) -> Text { "#{rank} {@heading(root)}" }

fn Findings.instruction(self, left: Size, destination: Size) -> Text {
  "   Move it out of {left.with_noun("loop", "loops")}, to just before {@loop_name(destination)}."
}

fn Findings.need(self, named: NamedStep) -> Text {
  statement = shorten(@analysis.script.quote(named.span))
  "   It needs `{statement}` on line {named.span.line} moved ahead of it."
}

// The cautions for moving each of these expressions to one place, with none said twice.
fn Findings.caution_lines(self, roots: [Size], destination: Size) -> List<Text> {
  cautions = roots.flat_map(root => @analysis.cautions(root, destination))
  Set.of(cautions.map(caution => "   Careful: {@warning(caution)}.")).keys()
}

fn Findings.explanations(self) -> List<List<Text>> {
  advice.held_back(@analysis).map(held => [
    @heading(held.root),
    @stays(held.root, @analysis.nest(held.root)[0], held.obstacle),
  ])
}

fn Findings.stays(self, root: Size, loop_id: Size, obstacle: Obstacle) -> Text {
  "   It stays inside {@loop_name(loop_id)}, because {@reason(root, obstacle)}."
}

fn Findings.warning(self, caution: Caution) -> Text {
  match caution {
    :guarded(step) =>
      "{@line(step)} guards it now. Once moved, it always runs, and could raise an error"
    :shared(step) => "{@line(step)} hands its result to other code. If that's a list or array, copy it on each pass"
    :looped_over(step) =>
      "{@line(step)} loops over its result. If that's an iterator, make it a list"
    :reads_file(step) => "{@line(step)} reads a file. If that's an open file and not a path, each pass reads something new, so don't move it"
  }
}

// The expression, after its place as FILE:LINE:COLUMN.
fn Findings.heading(self, root: Size) -> Text {
  script = @analysis.script
  span = script.steps[root].span
  column = script.text[..span.start].cut_last('\n').1 else script.text[..span.start]
  "{@path}:{span.line}:{column.char_count() + 1}: {script.quote(span)}"
}

fn Findings.loop_header(self, id: Size) -> Text {
  found = @analysis.script.loops[id]
  "{found.keyword} {shorten(@analysis.script.quote(found.header))}"
}

fn Findings.loop_name(self, id: Size) -> Text {
  "`{@loop_header(id)}` on line {@analysis.script.loops[id].header.line}"
}

fn Findings.code(self, step: Size) -> Text {
  "`{shorten(@analysis.script.quote(@analysis.script.steps[step].span))}`"
}

fn Findings.line(self, step: Size) -> Text { "line {@analysis.script.steps[step].span.line}" }

const longest_quote = 60

fn shorten(code: Str) -> Text {
  if code.size <= longest_quote { code } else { "{code.first_bytes(longest_quote - 3)}..." }
}

fn Findings.reason(self, root: Size, obstacle: Obstacle) -> Text {
  match obstacle {
    :undeclared_call(step) => match @analysis.calls.callee(step).name {
      some(name) => "`{name}` isn't declared pure"
      none => "{@code(step)} may have side effects"
    }
    :side_effect(step) => "{@code(step)} may have side effects"
    :changed_input(step, :variable(id)) => {
      "{@line(step)} assigns to `{@analysis.script.variables[id].name}`"
    }
    :changed_input(step, input) if @analysis.script.steps[step].action is :next => {
      "{@code(step)} on {@line(step)} may be an iterator or a generator, whose next item changes {@input_name(root, input)}"
    }
    :changed_input(step, input) =>
      "{@code(step)} on {@line(step)} may change {@input_name(root, input)}"
    :altered_result(step) => "{@code(step)} on {@line(step)} may change its result"
    :exported_result(step) =>
      "it makes a new list or array, which {@line(step)} hands to other code"
    :iterator_result => "it makes an iterator, which only one pass could use"
  }
}

// Names an object by a variable that the expression reaches it through, preferring data to
// functions.
fn Findings.input_name(self, root: Size, input: Thing) -> Text {
  var name: Text = "its result"
  for step in @analysis.script.steps[root].first..root + 1 {
    if not @analysis.effects[step].reads.has(input) { continue }
    if not @analysis.calls.is_named(step) { return @code(step) }
    name = "what {@code(step)} depends on"
  }

  name
}

// The loops whose guessed size went into a saving.
fn Findings.guessed_loops(self) -> List<Text> {
  used = Set.of(@advice.suggestions.flat_map(suggestion => @analysis.nest(suggestion.root)))
  used.keys()
    .sorted()
    .filter(id => @advice.loop_sizes[id].is_guess)
    .map(id => "   {@path}:{@analysis.script.loops[id].header.line}: {@loop_header(id)}")
}
