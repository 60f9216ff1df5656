# Only Python's standard library is used.
# files: src/syntax.py src/scopes.py src/loop_sizes.py src/builder.py src/comments.py src/expressions.py src/comprehensions.py src/statements.py
