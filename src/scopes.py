"""Works out which variable each name in a script means, from Python's symbol tables."""
import builtins

from stet import Origin, Sharing, Variable


class Slot:
    """A variable, and what has been seen of it so far."""

    def __init__(self, number, name, scope):
        self.number, self.name, self.scope = number, name, scope
        self.origins = []  # one for each place that assigns to it
        self.is_captured = False
        self.is_reassigned = False

    def note_binding(self, origin, may_repeat):
        self.is_reassigned |= may_repeat or bool(self.origins)
        self.origins.append(origin)

    def origin(self):
        if not self.origins:
            return Origin.builtin if hasattr(builtins, self.name) else Origin.imported(self.name)
        first = self.origins[0]
        return first if all(origin == first for origin in self.origins) else Origin.assigned

    def sharing(self):
        if not self.is_captured:
            return Sharing.local
        return Sharing.changing if self.is_reassigned else Sharing.fixed

    def finish(self):
        return Variable(self.name, self.origin(), self.sharing())


class Scope:
    def __init__(self, table, all_slots):
        self.table, self.all_slots = table, all_slots
        self.slots = {}

    def new_slot(self, name):
        slot = Slot(len(self.all_slots), name, self)
        self.all_slots.append(slot)
        return slot

    def resolve(self, name):
        if name not in self.slots:
            self.slots[name] = self.new_slot(name)
        return self.slots[name]
