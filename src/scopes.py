"""Works out which variable each name in a script means, from Python's symbol tables."""
import ast
import builtins
import symtable
import sys

from stet import ImportKind, Origin, Sharing, Variable, VariableImports


class Slot:
    """A variable, and what has been seen of it so far."""

    def __init__(self, number, name, scope):
        self.number, self.name, self.scope = number, name, scope
        self.origins = []  # one for each place that assigns to it, which is None where it's given None
        self.imported_names = []  # the full names of what's imported by this name
        self.is_module = False
        self.is_captured = False
        self.is_reassigned = False
        self.is_set_elsewhere = False
        self.hidden_stars = 0  # how many imports of * came before it was last surely assigned

    def note_binding(self, origin, may_repeat, is_certain):
        self.is_reassigned |= may_repeat or bool(self.origins)
        self.origins.append(origin)
        if is_certain:
            self.hidden_stars = len(self.scope.star_prefixes)

    def note_import(self, full_name, is_module):
        self.imported_names.append(full_name)
        self.is_module |= is_module

    def imports(self):
        starred = [prefix + self.name for prefix in self.scope.star_prefixes[self.hidden_stars :]]
        return VariableImports(self.imported_names + starred, self.import_kind())

    def import_kind(self):
        if self.imported_names:
            return ImportKind.module if self.is_module else ImportKind.member
        if not self.scope.star_prefixes:
            return ImportKind.nothing
        has_other_value = hasattr(builtins, self.name) or any(origin is not None for origin in self.origins)
        return ImportKind.nothing if has_other_value else ImportKind.member

    def origin(self):
        if not self.origins:
            return Origin.builtin if hasattr(builtins, self.name) else Origin.unset
        if self.imported_names:
            is_only_imported = all(origin in (Origin.imported, None) for origin in self.origins)
            return Origin.imported if is_only_imported and len(set(self.imported_names)) == 1 else Origin.assigned
        first = self.origins[0]
        return first if first is not None and all(origin == first for origin in self.origins) else Origin.assigned

    def sharing(self):
        if self.name and self.scope.is_exposed:
            return Sharing.changing
        if not self.is_captured:
            return Sharing.local
        return Sharing.changing if self.is_reassigned else Sharing.fixed

    def is_misleading(self):
        origin = self.origin()
        if hasattr(builtins, self.name):
            return origin != Origin.builtin
        return origin == Origin.imported and self.name in sys.stdlib_module_names and self.imported_names[0] != self.name

    def finish(self):
        return Variable(
            self.name,
            self.origin(),
            self.imports(),
            self.sharing(),
            self.scope.is_class,
            self.is_set_elsewhere,
            self.is_misleading(),
        )


class Scope:
    """A module, class, function, lambda or comprehension. `bound` has the names that are its own."""

    def __init__(self, parent, bound, table=None, name=""):
        self.parent, self.table = parent, table
        self.all_slots = parent.all_slots if parent else []
        self.frame = self  # the scope whose steps run this one's code
        self.module = parent.module if parent else self
        self.path = parent.qualify(name) if parent else ""
        self.is_class = table is not None and table.get_type() == "class"
        self.class_name = name if self.is_class else parent and parent.class_name
        self.bound = {self.mangle(each) for each in bound}
        symbols = table.get_symbols() if table and parent else []
        self.globals = {symbol.get_name() for symbol in symbols if symbol.is_declared_global()}
        self.children = {(child.get_name(), child.get_lineno()): child for child in table.get_children()} if table else {}
        self.slots = {}
        self.star_prefixes = []  # "numpy." for `from numpy import *`

        # A class's variables are attributes that any code can set.
        self.is_exposed = self.is_class

    def of_definition(self, node):
        table = self.children[node.name, node.lineno]
        # In a function named top, symtable calls a nonlocal variable local too.
        bound = [each.get_name() for each in table.get_symbols() if each.is_local() and not each.is_nonlocal()]
        return Scope(self, bound, table, node.name)

    def of_lambda(self, node):
        # Lambdas on one line can't be told apart in the enclosing table, so each gets its own.
        table = symtable.symtable(ast.unparse(node), "script", "eval").get_children()[-1]
        return Scope(self, table.get_locals(), name="<lambda>")

    def of_comprehension(self, node, runs_later):
        targets = [each for generator in node.generators for each in ast.walk(generator.target)]
        bound = [each.id for each in targets if isinstance(each, ast.Name) and isinstance(each.ctx, ast.Store)]
        scope = Scope(self, bound, name="<comprehension>")
        if not runs_later:
            scope.frame = self.frame
        return scope

    def qualify(self, name):
        return f"{self.path}.{name}" if self.path else name

    def called_names(self, name):
        """Returns the names that a call may give a function which is defined here."""
        if not self.is_class:
            return [name]
        return [f".{name}", self.class_name] if name == "__init__" else [f".{name}"]

    def mangle(self, name):
        prefix = (self.class_name or "").lstrip("_")
        return f"_{prefix}{name}" if prefix and name.startswith("__") and not name.endswith("__") else name

    def new_slot(self, name):
        slot = Slot(len(self.all_slots), name, self)
        self.all_slots.append(slot)
        return slot

    def owner(self, name):
        scope = self
        while scope.parent:
            if scope is self or not scope.is_class:
                if name in scope.globals:
                    break
                if name in scope.bound:
                    return scope
            scope = scope.parent
        return self.module

    def slot(self, name):
        if name not in self.slots:
            self.slots[name] = self.new_slot(name)
        return self.slots[name]

    def resolve(self, name):
        name = self.mangle(name)
        owner = self.owner(name)
        if owner.is_class:
            self.module.slot(name).is_captured = True  # Until the class assigns to it, it's the global.
        slot = owner.slot(name)
        slot.is_captured |= owner.frame is not self.frame
        return slot

    def expose(self):
        """Notes that the script reaches variables without naming them, as globals() and exec do."""
        self.is_exposed = self.frame.is_exposed = self.module.is_exposed = True
