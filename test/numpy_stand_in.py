"""Plays NumPy for the made-up scripts, so that the tests don't need it installed."""


class Array:
    """Its slices are views."""

    def __init__(self, cells):
        self.cells = cells

    def __getitem__(self, index):
        return Array(self.cells) if isinstance(index, slice) else self.cells[index]

    def __setitem__(self, index, value):
        self.cells[index] = value

    def __repr__(self):
        return f"Array({self.cells})"

    def total(self):
        return sum(self.cells)


def zeros(size):
    return Array([0] * size)
