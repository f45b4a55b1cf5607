"""Runs $PROGRAM on a game, for the scripts beside this.

Play and the restart are the lines that end in "# play" and "# restart", or else the functions of those names.
"""
import ast
import os
import re
import subprocess
import textwrap
import types


def files_of(source):
    """A line such as "--- world.py" begins another file. What comes before the first is game.py."""
    parts = ["game.py", *re.split(r"^--- (\S+)\n", source, flags=re.MULTILINE)]
    return dict(zip(parts[::2], parts[1::2]))


def indent(code):
    return textwrap.indent(code, "    ")


def roots(labels):
    """The name that each of a report's labels begins with, as `ship` for `ship.hp`."""
    return {re.match(r"\w+", label)[0] for label in labels}


def read(name):
    with open(name, "rb") as file:
        return file.read().decode()


def entry(source, word):
    marked = [at for at, line in enumerate(source.splitlines(), 1) if line.endswith(f"# {word}")]
    return str(marked[0]) if marked else word


def tree_of(text):
    """A block that's the restart is wrapped in a function of that name, which takes over its host's `global`."""
    tree, line = ast.parse(text.encode()), entry(text, "restart")
    for node in list(ast.walk(tree)) if line != "restart" else []:
        if isinstance(node, ast.FunctionDef) and node.lineno < int(line) <= node.end_lineno:
            node.body = [each for each in node.body if not isinstance(each, ast.Global)]
        if isinstance(node, ast.If) and node.lineno == int(line):
            node.body = [ast.FunctionDef("restart", None, node.body, [], None, None)]
    return tree


def has_only_grown(old, new, is_in_restart=False):
    """Whether two syntax trees only differ by statements and global names that the restart has gained."""
    if type(old) is not type(new):
        return False
    if isinstance(old, list):
        if is_in_restart and old and isinstance(old[0], ast.stmt):
            rest = iter(new)
            return all(any(has_only_grown(each, other, True) for other in rest) for each in old)
        return len(old) == len(new) and all(has_only_grown(a, b, is_in_restart) for a, b in zip(old, new))
    if not isinstance(old, ast.AST):
        return old == new
    if is_in_restart and isinstance(old, ast.Global):
        return old.names == new.names[:len(old.names)]
    if isinstance(old, ast.FunctionDef):
        is_in_restart = old.name == "restart"
        if ast.get_docstring(old) != ast.get_docstring(new):
            return False
    return all(has_only_grown(value, getattr(new, field), is_in_restart) for field, value in ast.iter_fields(old))


def check(source, *options):
    """Returns each leftover's reason, the labels to reset by hand, the patched game, and all of that as text.

    Whatever the game, its files have to be left alone, and the patch has to apply and only add to the restart.
    """
    files = files_of(source)
    for name, text in files.items():
        with open(name, "wb") as file:
            file.write(text.encode())
    command = [os.environ["PROGRAM"], "game.py", "--play", entry(source, "play"), "--restart", entry(source, "restart")]
    command += options
    run = subprocess.run(command, capture_output=True, timeout=120)
    output = run.stdout.decode()
    context = f"\n{source}\n{output}{run.stderr.decode()}"
    report, _, patch = output.partition("\n--- a/")
    reasons = dict(re.findall(r"^(\S.*)\n(?:  .*\n)?  (.*)$", report, re.MULTILINE))
    assert run.returncode == (1 if reasons else 0), context
    assert files == {name: read(name) for name in files}, f"a file was changed, with {context}"

    if patch:
        subprocess.run(["patch", "-s", "-p1", "--binary", "--fuzz=0"], input=run.stdout, check=True)
    for name, text in files.items():
        assert has_only_grown(tree_of(text), tree_of(read(name))), f"more than adds: {context}"

    def listed(heading):
        line = re.search(f"^{heading}.*?: (.*)", report, re.MULTILINE)
        return line[1].split(", ") if line else []

    return types.SimpleNamespace(
        reasons=reasons, by_hand=listed("Not fixed"), by_restart=listed("Changed by"),
        patched="".join(f"--- {name}\n" * (name != "game.py") + read(name) for name in files), context=context,
    )
