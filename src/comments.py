"""Reads a script's comments, which ast leaves out. The source has to be one that Python can parse."""
import re

KEEP = b"hoist: keep"

# A string, which is matched only to pass over it, or else a comment or a backslash that joins lines.
STRING_OR_FILLER = re.compile(rb"""('{3}|"{3}|'|")(?:\\.|[^\\])*?\1|(#[^\n]*|\\(?=\n))""", re.DOTALL)

# The same, or a bracket, or a line break along with any backslash before it.
LAYOUT = re.compile(rb"[()\[\]{}]|\\?\n|" + STRING_OR_FILLER.pattern, re.DOTALL)


def without_comments(source):
    """Puts spaces in their place, so that a span of several lines can be quoted on one."""
    return STRING_OR_FILLER.sub(lambda found: b" " * len(found[2]) if found[2] else found[0], source)


def kept_lines(source):
    """Returns the number of each line whose comment says to keep it, and of each line that's joined to one."""
    kept = set()
    if KEEP not in source:
        return kept
    first = line = 1
    depth, is_kept = 0, False
    for found in LAYOUT.finditer(source + b"\n"):
        token = found[0]
        if token.startswith(b"#") and KEEP in token:
            is_kept = True
        elif token in (b"(", b"[", b"{"):
            depth += 1
        elif token in (b")", b"]", b"}"):
            depth -= 1
        elif token == b"\n" and depth == 0:
            if is_kept:
                kept.update(range(first, line + 1))
            first, is_kept = line + 1, False
        line += token.count(b"\n")
    return kept
