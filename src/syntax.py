"""Answers the questions about a syntax node that several files ask."""
import ast


def called_name(node):
    """Returns the name in a call such as len(a), and None for any other node."""
    return node.func.id if isinstance(node, ast.Call) and isinstance(node.func, ast.Name) else None


def parameters(arguments):
    every = [*arguments.posonlyargs, *arguments.args, arguments.vararg, *arguments.kwonlyargs, arguments.kwarg]
    return [parameter for parameter in every if parameter]
