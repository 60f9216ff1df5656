# Notes

## Open questions about the spec
- **May two parameters be the same object?** The spec doesn't say who calls a script's functions, so they may. A loop that writes into one parameter keeps whatever reads another, until the astronomer promises that it's separate.
- **May a calculation leave an `if` or a `try`?** Its inputs allow it, but it could then raise an error that the condition used to prevent. It's suggested, with a caution that names the line.

## Rules that must always hold
1. A calculation is never moved out of a loop that may change one of its inputs, under any name.
2. A call that I haven't declared free of side effects stays put, and so does whatever contains it.
3. Savings from an expression and its own parts are never counted twice.
4. A calculation goes as far out as those rules allow, and the largest saving comes first.
5. A list or an array that my script fills in afresh on each pass is never shared between passes.
6. My scripts are only read. They're never run or changed.
