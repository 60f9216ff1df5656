"""Plays NumPy for the made-up scripts, so that the tests don't need it installed."""
import operator


class Cell:
    """Holds one number, which an array shares with its views."""

    def __init__(self, number):
        self.number = number


class Array:
    """A row or a slice is a view. Arithmetic and a list of positions make a new array, and += works in place."""

    def __init__(self, parts):
        self.parts = parts  # cells, or rows

    def __len__(self):
        return len(self.parts)

    def __getitem__(self, index):
        if isinstance(index, slice):
            return Array(self.parts[index])
        if not isinstance(index, int):
            return array([self[each] for each in index])
        part = self.parts[index]
        return part.number if isinstance(part, Cell) else part

    def __setitem__(self, index, value):
        if isinstance(index, int) and isinstance(self.parts[index], Cell):
            self.parts[index].number = value
        else:
            self[index].fill(value)

    def __repr__(self):
        return f"Array({list(self)})"

    def __add__(self, other):
        return self.combine(operator.add, other)

    def __mul__(self, other):
        return self.combine(operator.mul, other)

    __radd__, __rmul__ = __add__, __mul__

    def __iadd__(self, other):
        self.fill(self + other)
        return self

    def __imul__(self, other):
        self.fill(self * other)
        return self

    def combine(self, operation, other):
        return array([operation(*pair) for pair in zip(self, self.broadcast(other), strict=True)])

    def broadcast(self, value):
        return list(value) if depth(value) == depth(self) else [value] * len(self)

    def fill(self, value):
        for at, item in enumerate(self.broadcast(value)):
            self[at] = item

    @property
    def size(self):
        return len(self) * (1 if depth(self) == 1 else len(self[0]))

    @property
    def T(self):
        return self[:] if depth(self) == 1 else Array([Array(list(cells)) for cells in zip(*(row.parts for row in self))])

    def copy(self):
        return array(self)

    def total(self):
        return sum(item.total() if isinstance(item, Array) else item for item in self)


def depth(value):
    return 1 + depth(value[0]) if isinstance(value, (Array, list)) else 0


def array(items):
    return Array([array(item) if depth(item) else Cell(item) for item in items])


def zeros(size):
    return array([0] * size)
