"""Runs the built program on made-up scripts, and reads its report."""
import json
import os
import re
import subprocess
from typing import NamedTuple

ENTRY = re.compile(
    r"#\d+ (\S+):(\d+):(\d+): (.*)\n"
    r"   Saves about .*\n"
    r"   Move it out of (\d+) loops?, to just before `(.*)` on line (\d+)\.\n"
    r"((?:   .*\n)*)"
)


class Suggestion(NamedTuple):
    script: str
    line: int
    column: int
    text: str
    left: int  # how many loops it leaves
    header: str  # of the outermost of those
    destination: int  # that loop's line
    notes: str

    def cautions(self):
        return "\n".join(re.findall("Careful.*", self.notes))

    def needs(self):
        """Returns each listed step's code, as far as it's quoted, and its line."""
        found = re.findall(r"It needs `(.*)` on line (\d+) moved", self.notes)
        return [(code.removesuffix("..."), int(line)) for code, line in found]


def suggestions(sources, settings):
    """`sources` has each script's text by its file's name."""
    for name, source in [*sources.items(), ("settings.json", json.dumps(settings))]:
        with open(name, "w") as file:
            file.write(source)
    command = [os.environ["PROGRAM"], "--settings", "settings.json", *sources]
    report = subprocess.run(command, check=True, stdout=subprocess.PIPE, text=True).stdout

    found = ENTRY.findall(report)
    assert len(found) == len(re.findall(r"^#\d", report, re.MULTILINE))
    return [
        Suggestion(script, int(line), int(column), text, int(left), header, int(destination), notes)
        for script, line, column, text, left, header, destination, notes in found
    ]


def numbered(source):
    return "\n".join(f"{number:3} {line}" for number, line in enumerate(source.splitlines(), 1))
