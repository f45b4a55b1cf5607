"""Really runs a made-up game, which may have several modules, for the scripts beside this."""
import builtins
import sys
import types

from checker import files_of


def run(source, **library):
    """Returns the script's module. Every module can use the names in `library`, and import those that are modules."""
    files, modules = files_of(source), {}

    def load(name, *rest):
        if f"{name}.py" not in files and name != "__main__":
            return library.get(name.partition(".")[0]) or __import__(name, *rest)
        if name not in modules:
            modules[name] = sys.modules[name] = types.ModuleType(name)
            modules[name].__builtins__ = {**vars(builtins), **library, "__import__": load}
            exec(files["game.py" if name == "__main__" else f"{name}.py"], vars(modules[name]))
        return modules[name]

    own_main = sys.modules["__main__"]
    try:
        return load("__main__")
    finally:
        sys.modules["__main__"] = own_main


def seeds(count):
    """The seeds that the command line asks for, as FIRST_SEED and COUNT."""
    first, count = list(map(int, sys.argv[1:])) + [0, count][len(sys.argv) - 1:]
    return range(first, first + count)
