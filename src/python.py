"""The Python side of python.stet: reads source with ast, and resolves its names with symtable."""

import ast
import builtins
import functools
import io
import itertools
import re
import struct
import symtable
import sys
import tokenize
import warnings
from contextlib import contextmanager
from dataclasses import dataclass, field

from stet import (
    Action, Argument, Arm, Assignment, BadSyntax, Block, Container, Ending, Expression, Finalizer, Function, Keyword,
    Literal, Loop, Marking, Mention, Module, Name, NamedLoop, Outline, OwnLoop, Parameter, Passing, Role, Scope, Span,
    Statement,
)

# Warnings about the game's style are no concern of this program's.
warnings.simplefilter("ignore")

# Python nests each elif in the one before it, and some of the searches here are recursive.
sys.setrecursionlimit(4000)

# Stet doesn't accept a value that's nested much more deeply than this.
DEEPEST_TREE = 250

NONE = Expression.literal(Literal.nothing)
TRUE = Expression.literal(Literal.truth(True))
FALSE = Expression.literal(Literal.truth(False))
NAMED_LOOP = Expression.variable(Name("<loop>", Scope.module))
RESTART = object()  # Stands for the named block, among what a jump may leave.
PERSIST = re.compile(r"#\s*persist\b", re.IGNORECASE)
ASSIGNMENTS = (ast.Assign, ast.AnnAssign, ast.AugAssign, ast.Import, ast.ImportFrom)
OPERATORS = {
    ast.Add: "+", ast.Sub: "-", ast.Mult: "*", ast.Div: "/", ast.FloorDiv: "//", ast.Mod: "%",
    ast.Pow: "**", ast.MatMult: "@", ast.LShift: "<<", ast.RShift: ">>", ast.BitOr: "|",
    ast.BitAnd: "&", ast.BitXor: "^", ast.Not: "not", ast.USub: "-", ast.UAdd: "+", ast.Invert: "~",
    ast.Eq: "==", ast.NotEq: "!=", ast.Lt: "<", ast.LtE: "<=", ast.Gt: ">", ast.GtE: ">=",
    ast.Is: "is", ast.IsNot: "is not", ast.In: "in", ast.NotIn: "not in",
}
ROLES = {
    "staticmethod": Role.static_method, "classmethod": Role.class_method,
    "property": Role.getter, "cached_property": Role.cached_getter,
}


def parse(source, package, lines):
    text = source.removeprefix("\ufeff")
    try:
        # Only the compiler rejects such things as a break outside a loop. Its code is thrown away.
        compile(text, "game", "exec", dont_inherit=True)
        module = Reader(source, symtable.symtable(text, "game", "exec"), package, lines).module(ast.parse(text))
        check_depth(module, 0, 1)
        return module
    except SyntaxError as error:
        raise BadSyntax(error.lineno or 1, error.msg)
    except ValueError as error:
        raise BadSyntax(1, str(error))
    except (RecursionError, MemoryError):
        raise BadSyntax(1, "the code is nested too deeply")


def check_depth(part, depth, line):
    if depth > DEEPEST_TREE:
        raise BadSyntax(line, "the code is nested too deeply")
    if isinstance(part, Statement):
        line = part.span.line
    if isinstance(part, (list, tuple)) and not hasattr(part, "__match_args__"):
        for each in part:
            check_depth(each, depth, line)
    elif isinstance(part, (Module, Function, Statement, Action, Arm, Loop, Expression, Argument)):
        for name in getattr(part, "__match_args__", ()):
            check_depth(getattr(part, name), depth + 1, line)


def literal(value):
    if value is None:
        return Literal.nothing
    if isinstance(value, bool):
        return Literal.truth(value)
    if isinstance(value, int):
        return Literal.whole(value) if abs(value) < 2**63 else Literal.other(hex(value))
    if isinstance(value, float):
        return Literal.real(struct.unpack("<Q", struct.pack("<d", value))[0])
    if isinstance(value, str) and not any("\ud800" <= char <= "\udfff" for char in value):
        return Literal.text(value)
    return Literal.other(ascii(value))


def by_position(value):
    return Argument("", value, None)


def keywords_on_own_lines(call):
    return [each for each in call.keywords if each.arg and each.lineno > call.func.end_lineno]


def last_name(node):
    """Returns the last part of a dotted name, such as a decorator's."""
    return getattr(node, "attr", None) or getattr(node, "id", None)


def tokens(source):
    return tokenize.generate_tokens(io.StringIO(source.removeprefix("\ufeff"), newline=None).readline)


def lines_marked_to_persist(source):
    """A comment marks its own line, or the next one if it's alone on its line and isn't code that's commented out."""
    if not PERSIST.search(source):
        return set()
    lines = set()
    for token in tokens(source):
        is_alone = token.line.lstrip().startswith("#")
        if token.type == tokenize.COMMENT and (PERSIST.match if is_alone else PERSIST.search)(token.string):
            lines.add(token.start[0] + is_alone)
    return lines


def assigned_once(node):
    """Yields the names that a module defines outside its loops, other than by importing them."""
    for child in ast.iter_child_nodes(node):
        if isinstance(child, (ast.FunctionDef, ast.AsyncFunctionDef, ast.ClassDef)):
            yield child.name
        elif isinstance(child, ast.Name) and isinstance(child.ctx, ast.Store):
            yield child.id
        elif not isinstance(child, (ast.For, ast.While, ast.comprehension)):
            yield from assigned_once(child)


def cannot_fail(node):
    is_plain = isinstance(node, ast.Assign) and all(isinstance(each, ast.Name) for each in node.targets)
    return is_plain and all(isinstance(each, (ast.Constant, ast.List, ast.Load)) for each in ast.walk(node.value))


def is_generator(function):
    return any(
        isinstance(child, (ast.Yield, ast.YieldFrom)) or is_generator(child)
        for child in ast.iter_child_nodes(function)
        if not isinstance(child, (ast.FunctionDef, ast.AsyncFunctionDef, ast.Lambda))
    )


def tables_below(table):
    for child in table.get_children():
        yield child
        yield from tables_below(child)


@dataclass
class Level:
    """The module, class or function whose body is being read."""

    name: str = ""
    is_class: bool = False
    start: int = 0
    node: object = None
    local_names: set = field(default_factory=set)
    global_names: set = field(default_factory=set)
    parameters: list = field(default_factory=list)
    bound: list = field(default_factory=list)
    renamed: dict = field(default_factory=dict)  # The variables of the comprehensions being read.
    exits: list = field(default_factory=list)  # The open finally blocks, loops' nodes and RESTART.
    bound_by_restart: range = range(0)  # Positions in `bound`.
    index: int = None  # Among the functions, once it has been read.
    yielded: object = None  # The list that stands for a generator's items.

    def loops(self):
        return [each for each in self.exits if isinstance(each, ast.stmt)]


class Reader:
    def __init__(self, source, table, package, named_lines):
        self.package = package
        self.named_lines = named_lines
        self.named_loop = None
        self.restart = None  # The named block's level, nodes and statements, and the `while` loops around it.
        self.own_loops = {}
        self.last_finalizers = []
        self.tables = {(each.get_name(), each.get_lineno()): each for each in tables_below(table)}
        self.source = source.encode()
        lines = self.source.splitlines(keepends=True)
        self.line_starts = [0, *itertools.accumulate(map(len, lines))]
        if source.startswith("\ufeff"):
            self.line_starts[0] = 3
        self.marked_lines = lines_marked_to_persist(source)
        self.levels = [Level()]
        self.functions = []
        self.imports = []
        self.reassigned = []
        self.passed = []  # The last name of each function that's called, with a name that it's given.
        self.statement_start = 0
        self.state_names = set()
        self.mentions = {}
        self.dataclass_fields = {}
        self.sites = itertools.count()

    def module(self, tree):
        body = self.block(tree.body)
        if self.named_loop:
            loop = Expression.definition(self.named_loop.function, [])
            body.insert(0, self.statement(tree.body[0], Action.assign([NAMED_LOOP], loop, None)))
        block = self.restart and self.named_block(*self.restart)
        self.state_names.update(assigned_once(tree))
        imports = list(dict.fromkeys(self.imports))
        mentions = [self.mentions[start] for start in sorted(self.mentions)]
        own = {function.name.rpartition(".")[2] for function in self.functions}
        callbacks = sorted({name for callee, name in self.passed if callee not in own})
        return Module(
            body, self.functions, imports, self.reassigned, callbacks, sorted(self.state_names), mentions,
            self.long_strings(), self.last_finalizers, self.named_loop, block,
        )

    def span(self, node):
        start = self.line_starts[node.lineno - 1] + node.col_offset
        return Span(start, self.line_starts[node.end_lineno - 1] + node.end_col_offset, node.lineno)

    def offset(self, line, column):
        """Where a token's position is. Its column counts characters, where a node's counts bytes."""
        start = self.line_starts[line - 1]
        return start + len(self.source[start:self.line_starts[line]].decode()[:column].encode())

    def long_strings(self):
        if not re.search(rb"\"\"\"|'''|\\[\r\n]", self.source):
            return []
        return [
            Span(self.offset(*token.start), self.offset(*token.end), token.start[0])
            for token in tokens(self.source.decode())
            if token.start[0] != token.end[0]
        ]

    def site(self):
        return next(self.sites)

    # Names

    def mangled(self, name):
        """Spells a private name, such as self.__count, the way that Python stores it."""
        classes = [level.name for level in self.levels if level.is_class]
        if classes and name.startswith("__") and not name.endswith("__"):
            return "_" + classes[-1].lstrip("_") + name
        return name

    def resolve(self, name):
        name = self.mangled(name)
        for depth, level in enumerate(reversed(self.levels)):
            if name in level.renamed:
                return Name(level.renamed[name], Scope.module if level is self.levels[0] else Scope.local(depth))
            if level.is_class and depth > 0:
                continue
            if name in level.global_names:
                break
            if name in level.local_names:
                return Name(name, Scope.local(depth))
        if len(self.levels) > 1:
            self.state_names.add(name)
        return Name(name, Scope.module)

    def binding(self, name):
        resolved = self.resolve(name)
        self.levels[-1].bound.append(resolved.id)
        if resolved.scope == Scope.module and len(self.levels) > 1:
            self.reassigned.append(Assignment(resolved.id, self.statement_start))
        return Expression.variable(resolved)

    def made_up_variable(self):
        """Its name begins with "<", which is how `is_made_up` in python.stet tells it from the game's."""
        scope = Scope.local(0) if len(self.levels) > 1 else Scope.module
        name = Name(f"<{self.site()}>", scope)
        self.levels[-1].bound.append(name.id)
        return Expression.variable(name)

    @contextmanager
    def inside(self, node, name):
        level = Level(name, isinstance(node, ast.ClassDef), self.span(node).start, node)
        if not isinstance(node, ast.Lambda):
            for symbol in self.tables[name, node.lineno].get_symbols():
                if symbol.is_declared_global():
                    level.global_names.add(symbol.get_name())
                elif symbol.is_local():
                    level.local_names.add(symbol.get_name())
        self.levels.append(level)
        yield level
        self.levels.pop()

    # Statements

    def block(self, nodes):
        """Calls each node's do_ method, which yields actions, or statements from inside the node."""
        statements, outer_start = [], self.statement_start
        for node in nodes:
            self.statement_start = self.span(node).start
            bound = self.levels[-1].bound
            first = len(bound)
            actions = list(getattr(self, "do_" + type(node).__name__, self.do_nothing)(node))
            binds = list(dict.fromkeys(bound[first:]))
            marking = self.assignment_marking(node)
            statements += [
                each if isinstance(each, Statement) else self.statement(node, each, binds, marking) for each in actions
            ]
        self.statement_start = outer_start
        return statements

    def statement(self, node, action, binds=(), marking=Marking.unmarked):
        return Statement(self.span(node), action, list(binds), marking)

    def assignment_marking(self, node):
        if not isinstance(node, (ast.FunctionDef, ast.AsyncFunctionDef, ast.ClassDef)):
            return self.marking(node) if isinstance(node, ASSIGNMENTS) else Marking.unmarked
        # A mark is only about a definition on its first line, unless that has a default or the body too.
        inner_lines = [node.body[0].lineno]
        if not isinstance(node, ast.ClassDef):
            inner_lines += [each.lineno for each in node.args.defaults + node.args.kw_defaults if each]
        is_marked = node.lineno in self.marked_lines and node.lineno not in inner_lines
        return Marking.marked if is_marked else Marking.unmarked

    def marking(self, node):
        lines = self.marked_lines & {node.lineno, node.end_lineno}
        if lines and node.lineno != node.end_lineno:
            # In a dictionary that's spread over several lines, a comment is about its own entry.
            lines -= {
                value.lineno for each in ast.walk(node) if isinstance(each, ast.Dict) for value in each.values
                if value is not node
            }
            calls = [each for each in ast.walk(node) if isinstance(each, ast.Call)]
            keyword_lines = {each.lineno for call in calls for each in keywords_on_own_lines(call)}
            if lines == {node.end_lineno} and node.end_lineno in keyword_lines:
                return Marking.unless_taken(node.end_lineno)
        return Marking.marked if lines else Marking.unmarked

    def do_nothing(self, node):
        return []

    def do_Expr(self, node):
        if isinstance(node.value, ast.GeneratorExp):
            yield Action.drop(self.value(node.value), self.value(node.value.generators[0].iter))
        elif isinstance(node.value, ast.Call):
            yield Action.drop(self.value(node.value), None)
        else:
            yield Action.evaluate(self.value(node.value))

    def do_Assign(self, node):
        is_property = last_name(getattr(node.value, "func", None)) == "property"
        if is_property and self.levels[-1].is_class and isinstance(node.targets[0], ast.Name):
            yield from self.spelled_out_property(node, node.targets[0].id)
            return
        is_unpacked = any(isinstance(target, (ast.Tuple, ast.List)) for target in node.targets)
        span = None if is_unpacked else self.span(node.value)
        yield Action.assign(self.values(node.targets), self.value(node.value), span)

    def spelled_out_property(self, node, name):
        """Rewrites `name = property(get, set)` as the decorators would have it."""
        given = dict(zip(["fget", "fset"], node.value.args)) | {each.arg: each.value for each in node.value.keywords}
        for role, label in [("getter", "fget"), ("setter", "fset")]:
            target = Expression.variable(Name(f"<{role}>{name}", Scope.local(0)))
            if label in given:
                yield Action.assign([target], self.value(given[label]), None)
        self.levels.append(Level(name, start=self.span(node).start))
        instance = by_position(Expression.variable(Name("self", Scope.local(0))))
        call = Expression.call(self.site(), Expression.variable(Name(f"<getter>{name}", Scope.local(1))), [instance])
        parameters = [Parameter("self", Passing.positional, None, False)]
        getter = self.define(node, Role.getter, parameters, [self.statement(node, Action.give_back(call))], [])
        self.levels.pop()
        yield Action.assign([self.binding(name)], getter, None)

    def do_AnnAssign(self, node):
        if node.value:
            yield Action.assign([self.value(node.target)], self.value(node.value), self.span(node.value))

    def do_AugAssign(self, node):
        operator = OPERATORS[type(node.op)]
        yield Action.update(self.site(), self.value(node.target), operator, self.value(node.value))

    def do_Delete(self, node):
        return map(Action.delete, self.values(node.targets))

    def do_If(self, node):
        arms, rest = [], [node]
        while len(rest) == 1 and isinstance(rest[0], ast.If):
            last = rest[0]
            arms.append(Arm(self.value(last.test), self.block_under(last.lineno, last.body)))
            rest = last.orelse if self.else_line(last.body, last.orelse) is None else []
        yield Action.branch(arms, self.otherwise(last))

    def keyword_line(self, keyword, first, last):
        """Returns the named line, if it's in the range and begins with the keyword. ast doesn't say where those are."""
        line = self.named_lines.restart
        if line is not None and first <= line <= last:
            text = self.source[self.line_starts[line - 1]:self.line_starts[line]]
            return line if re.match(rb"\s*" + keyword + rb"\b", text) else None

    def else_line(self, above, below):
        return self.keyword_line(b"else", above[-1].end_lineno + 1, below[0].lineno) if below else None

    def otherwise(self, node):
        return self.block_under(self.else_line(getattr(node, "handlers", node.body), node.orelse), node.orelse)

    def block_under(self, line, nodes):
        level = self.levels[-1]
        if line is None or line != self.named_lines.restart or len(self.levels) == 1 or level.is_class:
            return self.block(nodes)
        first = len(level.bound)
        with self.exit_through(RESTART):
            body = [*self.block(nodes), self.statement(nodes[-1], Action.end_restart(Ending.last_line))]
        level.bound_by_restart = range(first, len(level.bound))
        whiles = [each for each in level.loops() if isinstance(each, ast.While) and level.name]
        self.restart = (level, nodes, body, whiles)
        binds = list(dict.fromkeys(level.bound[first:]))
        return [Statement(self.block_span(nodes), Action.restart(body), binds, Marking.unmarked)]

    def block_span(self, nodes):
        return Span(self.statement_span(nodes[0]).start, self.span(nodes[-1]).end, self.named_lines.restart)

    def named_block(self, level, nodes, body, whiles):
        host = self.functions[level.index]
        state_names = self.state_locals(level, whiles[0]) if whiles else set()
        parameters = [
            Parameter(each.name, each.passing, None, False) for each in host.parameters
            if each.passing in (Passing.positional, Passing.keyword_only) and each.name not in state_names
        ]
        first, last = self.statement_span(nodes[0]), self.statement_span(nodes[-1])
        # Python doesn't let the block use a name that's declared global further down, so that's hidden as a local is.
        declarations = [each for each in ast.walk(level.node or nodes[0]) if isinstance(each, ast.Global)]
        hidden = {name for each in declarations if each.lineno > last.line for name in each.names} & level.global_names
        outline = Outline(first, first, last, host.outline.globals, sorted(hidden.union(host.outline.locals)))
        function = Function("<restart>", self.block_span(nodes), Role.plain, False, parameters, body, outline)
        self.functions.append(function)
        loops = [self.own_loops[each] for each in whiles]
        return Block(len(self.functions) - 1, level.index, loops, sorted(state_names))

    def state_locals(self, level, loop):
        """Leaves out the variables of other loops, and the parameters that the loop never assigns."""
        span = self.span(loop)
        inner = [each.span for each in self.functions if level.start < each.span.start < self.span(level.node).end]
        uses = [
            mention for mention in self.mentions.values()
            if mention.owner == level.start and any(each.start <= mention.start < each.end for each in [span, *inner])
        ]
        assigned = {*self.own_loops[loop].binds, *(level.bound[at] for at in level.bound_by_restart)}
        assigned.update(mention.id for mention in uses if mention.is_assigned)
        others = {*assigned_once(level.node), *(mention.id for mention in uses)} - set(level.parameters)
        return (assigned | others) & level.local_names

    def do_While(self, node):
        if node.lineno == self.named_lines.play and len(self.levels) == 1 and not self.levels[0].loops():
            yield self.call_of_named_loop(node)
            yield from self.block(node.orelse)
            return
        first, test = len(self.levels[-1].bound), self.value(node.test)
        yield Action.repeat(test, self.loop(node))
        if self.restart and node in self.restart[-1]:
            self.own_loops[node] = self.own_loop(node, test, self.levels[-1], first)
        yield from self.calls_after(node, node.test)

    def own_loop(self, node, test, level, first):
        binds = [name for at, name in enumerate(level.bound) if at >= first and at not in level.bound_by_restart]
        return OwnLoop(self.span(node), test, list(dict.fromkeys(binds)))

    def call_of_named_loop(self, node):
        """Makes the script's loop a function, all of whose variables are global. Its `else` isn't part of it."""
        level = Level(start=self.span(node).start)
        self.levels.append(level)
        with self.exit_through(node):
            test = self.value(node.test)
            action = Action.repeat(test, Loop(self.block(node.body), []))
        self.levels.pop()
        body = [self.statement(node, action, dict.fromkeys(level.bound))]
        outline = Outline(self.span(node), None, self.span(node), [], [])
        level.index = len(self.functions)
        self.named_loop = NamedLoop(level.index, self.own_loop(node, test, level, 0))
        self.functions.append(Function("<loop>", self.span(node), Role.plain, False, [], body, outline))
        return Action.evaluate(Expression.call(self.site(), NAMED_LOOP, []))

    def do_For(self, node):
        yield Action.for_each(self.value(node.target), self.value(node.iter), self.loop(node))
        yield from self.calls_after(node, node.iter)

    def calls_after(self, node, source):
        """Yields the calls that sum up a loop whose whole body takes an item out, such as `xs.clear()`.

        tracer/emptying.stet works out which loops empty a collection, and says why it needs these too.
        """
        if len(node.body) != 1 or not isinstance(node.body[0], ast.Expr):
            return
        header, body = ast.unparse(source), ast.unparse(node.body[0])
        call = node.body[0].value
        if not isinstance(call, ast.Call) or not isinstance(call.func, ast.Attribute):
            return
        holder = call.func.value
        name = ast.unparse(holder)
        if isinstance(node, ast.While):
            if header == f"not {name}.empty()" and call.func.attr in ("get", "get_nowait"):
                yield Action.evaluate(self.method_call(self.value(holder), "<drain>"))
            is_emptied = header in (name, f"len({name}) > 0") and call.func.attr in ("pop", "popleft", "popitem")
        else:
            item = ast.unparse(node.target)
            if body == f"{item}.kill()":
                yield Action.evaluate(self.method_call(self.value(source), "<kill all>"))
            copies = (f"{name}[:]", f"list({name})", f"{name}.copy()")
            is_emptied = header in copies and body == f"{name}.remove({item})"
        if is_emptied:
            yield Action.evaluate(self.method_call(self.value(holder), "clear"))

    def loop(self, node):
        with self.exit_through(node):
            body = self.block(node.body)
        return Loop(body, self.otherwise(node))

    @contextmanager
    def exit_through(self, finalizer):
        self.levels[-1].exits.append(finalizer)
        yield
        self.levels[-1].exits.pop()

    def finalizers(self, jump):
        """Yields the finally blocks that a return, a break or a continue passes through, and the restart's end."""
        for each in reversed(self.levels[-1].exits):
            if each is RESTART:
                yield Action.end_restart(self.ending(jump))
            elif isinstance(each, list):
                yield from (statement.action for statement in each)
            elif not isinstance(jump, ast.Return):
                return

    def ending(self, jump):
        level = self.levels[-1]
        left = {ast.Return: level.loops(), ast.Break: level.loops()[-1:], ast.Continue: []}[type(jump)]
        if not level.name and left == level.loops():
            return Ending.quit
        return Ending.jump(sum(isinstance(each, ast.While) for each in left))

    def do_Return(self, node):
        result = self.levels[-1].yielded or Expression.returned(self.value(node.value))
        if finalizers := list(self.finalizers(node)):
            kept = self.made_up_variable()
            yield from [Action.assign([kept], result, None), *finalizers]
            result = kept
        yield Action.give_back(result)

    def do_Break(self, node):
        return [*self.finalizers(node), Action.leave_loop]

    def do_Continue(self, node):
        return [*self.finalizers(node), Action.next_turn]

    def do_Assert(self, node):
        yield Action.evaluate(self.value(node.test))

    def do_Raise(self, node):
        for exception in filter(None, [node.exc, node.cause]):
            yield Action.evaluate(self.operation("raise", [self.value(exception)]))
        yield Action.throw

    def do_Try(self, node):
        finalizer = self.block(node.finalbody)
        around = itertools.takewhile(lambda each: each is not RESTART, reversed(self.levels[-1].exits))
        if node.finalbody and not any(around):
            first, last = self.statement_span(node.finalbody[0]), self.statement_span(node.finalbody[-1])
            self.last_finalizers.append(Finalizer(self.span(node).start, first, last))
        with self.exit_through(finalizer):
            # No handler can start before the statements that can't fail have run.
            safe = list(itertools.takewhile(cannot_fail, node.body))
            before, body = self.block(safe), self.block(node.body[len(safe):])
            handlers = [self.catching(node, handler) + self.block(handler.body) for handler in node.handlers]
            attempt = Action.attempt(body, handlers, self.otherwise(node))
        return [*before, attempt, *finalizer]

    def catching(self, node, handler):
        """Returns the statement that gives a handler's name its exception, if it has one."""
        if not handler.name:
            return []
        caught = self.operation("catch" if isinstance(node, ast.Try) else "catch group", [self.value(handler.type)])
        return [self.statement(handler, Action.assign([self.binding(handler.name)], caught, None))]

    def do_With(self, node):
        # This stays one statement, so that a patch never repeats the body without what it opens.
        steps = [each if isinstance(each, Statement) else self.statement(node, each) for each in self.with_steps(node)]
        yield Action.branch([Arm(TRUE, steps)], [])

    def with_steps(self, node):
        closings = []
        for item in node.items:
            manager = self.made_up_variable()
            yield Action.assign([manager], self.value(item.context_expr), None)
            target = self.value(item.optional_vars) if item.optional_vars else self.made_up_variable()
            yield Action.assign([target], self.method_call(manager, "__enter__"), None)
            closings.insert(0, self.statement(node, Action.evaluate(self.method_call(manager, "__exit__"))))
        with self.exit_through(closings):
            body = self.block(node.body)
        if any(last_name(getattr(item.context_expr, "func", None)) == "suppress" for item in node.items):
            body = [self.statement(node, Action.attempt(body, [[]], []))]
        yield from body + closings

    def do_Match(self, node):
        subject = self.made_up_variable()
        yield Action.assign([subject], self.value(node.subject), None)
        arms = []
        for above, case in zip([node.subject, *(each.body[-1] for each in node.cases)], node.cases):
            line = self.keyword_line(b"case", above.end_lineno + 1, case.pattern.lineno)
            test = self.pattern_test(case.pattern, subject)
            body = [self.statement(node, each) for each in self.captures(case.pattern, subject)]
            if case.guard:
                test = Expression.block(body, Expression.choice(test, self.value(case.guard), FALSE))
            arms.append(Arm(test, body + self.block_under(line, case.body)))
        yield Action.branch(arms, [])

    def pattern_test(self, pattern, subject):
        if isinstance(pattern, ast.MatchValue):
            return self.operation("==", [subject, self.value(pattern.value)])
        if isinstance(pattern, ast.MatchSingleton):
            return self.operation("==", [subject, Expression.literal(literal(pattern.value))])
        if isinstance(pattern, ast.MatchOr) and all(isinstance(each, ast.MatchValue) for each in pattern.patterns):
            choices = Expression.display(self.site(), Container.tuple, self.values(each.value for each in pattern.patterns))
            return self.operation("in", [subject, choices])
        if isinstance(pattern, ast.MatchAs):
            return self.pattern_test(pattern.pattern, subject) if pattern.pattern else TRUE
        return self.operation("matches", [subject])

    def captures(self, pattern, subject):
        if name := getattr(pattern, "name", None) or getattr(pattern, "rest", None):
            yield Action.assign([self.binding(name)], subject, None)
        for attribute, part in zip(getattr(pattern, "kwd_attrs", []), getattr(pattern, "kwd_patterns", [])):
            yield from self.captures(part, Expression.attribute(subject, attribute))
        if getattr(pattern, "pattern", None):
            yield from self.captures(pattern.pattern, subject)
        for part in getattr(pattern, "patterns", []):
            any_item = Expression.item(self.site(), subject, self.operation("matches", []))
            yield from self.captures(part, subject if isinstance(pattern, ast.MatchOr) else any_item)

    def imported(self, dotted):
        self.imports.append(dotted)
        return Expression.imported(dotted)

    def do_Import(self, node):
        for alias in node.names:
            top = alias.name.partition(".")[0]
            yield Action.evaluate(self.imported(alias.name))
            module = self.imported(alias.name if alias.asname else top)
            yield Action.assign([self.binding(alias.asname or top)], module, None)

    def do_ImportFrom(self, node):
        above = self.package.split(".") if node.level and self.package else []
        parts = above[: len(above) - node.level + 1] + ([node.module] if node.module else [])
        dotted = ".".join(parts)
        module = self.imported(dotted)
        for alias in node.names:
            if alias.name == "*":
                yield Action.import_all(dotted)
                continue
            # The name may turn out to be a module in that package.
            yield Action.evaluate(self.imported(".".join([*parts, alias.name])))
            value = Expression.attribute(module, alias.name)
            yield Action.assign([self.binding(alias.asname or alias.name)], value, None)

    def do_FunctionDef(self, node):
        name, role, wrappers = node.name, Role.plain, []
        for decorator in node.decorator_list:
            if last_name(decorator) in ("setter", "deleter"):
                name = f"<{last_name(decorator)}>{name}"
            elif last_name(decorator) in ROLES:
                role = ROLES[last_name(decorator)]
            else:
                wrappers.append(decorator)
        function = self.decorated(self.function(node, node.name, role), wrappers)
        target = self.binding(name) if name == node.name else Expression.variable(Name(name, Scope.local(0)))
        yield Action.assign([target], function, None)

    def do_ClassDef(self, node):
        bases = self.values(node.bases)
        with self.inside(node, node.name):
            body = self.block(node.body) + self.dataclass_constructor(node) + self.freezing(node)
            definition = self.define(node, Role.class_body, [], body, bases)
        yield Action.assign([self.binding(node.name)], self.decorated(definition, node.decorator_list), None)

    def freezing(self, node):
        """Returns the statement that gives a class the attribute <frozen>, if its fields can't be assigned."""
        options = [ast.unparse(keyword) for each in node.decorator_list for keyword in getattr(each, "keywords", [])]
        target = Expression.variable(Name("<frozen>", Scope.local(0)))
        return [self.statement(node, Action.assign([target], TRUE, None))] * ("frozen=True" in options)

    def dataclass_constructor(self, node):
        """Returns the statement that defines a dataclass's __init__, if it needs one, or a NamedTuple's."""
        is_tuple = "NamedTuple" in map(last_name, node.bases)
        if not is_tuple and "dataclass" not in [last_name(getattr(each, "func", each)) for each in node.decorator_list]:
            return []
        fields = {}
        for base in node.bases:
            fields.update(self.dataclass_fields.get(last_name(base), {}))
        for each in node.body:
            if isinstance(each, ast.AnnAssign) and "ClassVar" not in ast.unparse(each.annotation):
                fields[last_name(each.target)] = each
        self.dataclass_fields[node.name] = fields
        if "__init__" in self.levels[-1].local_names:
            return []

        self.levels.append(Level("__init__", start=self.span(node).start))
        instance = Expression.variable(Name("self", Scope.local(0)))
        parameters, defaults, body = [Parameter("self", Passing.positional, None, False)], [], []
        for name, declaration in fields.items():
            value, default = Expression.variable(Name(name, Scope.local(0))), declaration.value
            if last_name(getattr(default, "func", None)) == "field":
                options = {keyword.arg: keyword.value for keyword in default.keywords}
                default = options.get("default")
                if "default_factory" in options:
                    made = Expression.call(self.site(), self.value(options["default_factory"]), [])
                    value = Expression.choice(self.operation("is", [value, NONE]), made, value)
            # A dataclass can't have a mutable default, so none is shared.
            if declaration.value or defaults:
                defaults.append(default)
            parameters.append(Parameter(name, Passing.positional, self.span(declaration) if defaults else None, False))
            action = Action.assign([Expression.attribute(instance, name)], value, None)
            body.append(self.statement(declaration, action, marking=self.marking(declaration)))
            if is_tuple:
                body.append(self.statement(declaration, Action.evaluate(self.method_call(instance, "append", value))))
        body.append(self.statement(node, Action.evaluate(self.method_call(instance, "__post_init__"))))
        self.define(node, Role.plain, parameters, body, [])
        index = len(self.functions) - 1
        self.levels.pop()
        target = Expression.variable(Name("__init__", Scope.local(0)))
        constructor = Expression.definition(index, self.values(defaults))
        return [self.statement(node, Action.assign([target], constructor, None))]

    do_AsyncFor = do_For
    do_AsyncWith = do_With
    do_TryStar = do_Try
    do_AsyncFunctionDef = do_FunctionDef

    # Functions

    def decorated(self, definition, decorators):
        for decorator in reversed(decorators):
            definition = self.operation("decorate", [self.value(decorator), definition])
        return definition

    def function(self, node, name, role):
        arguments = node.args
        positional = arguments.posonlyargs + arguments.args
        defaults = [None] * (len(positional) - len(arguments.defaults)) + arguments.defaults
        declared = [
            *zip(positional, itertools.repeat(Passing.positional), defaults),
            (arguments.vararg, Passing.extra_positional, None),
            *zip(arguments.kwonlyargs, itertools.repeat(Passing.keyword_only), arguments.kw_defaults),
            (arguments.kwarg, Passing.extra_keywords, None),
        ]
        default_values = self.values(default for _, _, default in declared if default)
        with self.inside(node, name) as level:
            parameters = [
                Parameter(
                    self.mangled(argument.arg), passing, default and self.span(default),
                    self.marking(argument) != Marking.unmarked,
                )
                for argument, passing, default in declared
                if argument
            ]
            level.parameters = [parameter.name for parameter in parameters]
            level.local_names.update(level.parameters)
            return self.define(node, role, parameters, self.function_body(node), default_values)

    def function_body(self, node):
        if isinstance(node, ast.Lambda):
            return [self.statement(node, Action.give_back(self.value(node.body)))]
        if not is_generator(node):
            return self.block(node.body)
        items = self.levels[-1].yielded = self.made_up_variable()
        first = self.statement(node, Action.assign([items], self.operation("generator", []), None))
        return [first, *self.block(node.body), self.statement(node, Action.give_back(items))]

    def define(self, node, role, parameters, body, operands):
        name = ".".join(level.name for level in self.levels if level.name)
        is_lazy = isinstance(node, ast.AsyncFunctionDef) or isinstance(node, ast.FunctionDef) and is_generator(node)
        self.levels[-1].index = len(self.functions)
        self.functions.append(Function(name, self.span(node), role, is_lazy, parameters, body, self.outline(node)))
        return Expression.definition(len(self.functions) - 1, operands)

    def outline(self, node):
        if isinstance(node, (ast.Lambda, ast.Assign)):
            return Outline(self.span(node), None, self.span(node), [], [])
        spans = [self.statement_span(each) for each in node.body]
        code = spans[ast.get_docstring(node) is not None:]
        level = self.levels[-1]
        first_code = code[0] if code else None
        return Outline(spans[0], first_code, spans[-1], sorted(level.global_names), sorted(level.local_names))

    def statement_span(self, node):
        """Takes in a definition's decorators, which ast leaves out."""
        span = self.span(node)
        for first in getattr(node, "decorator_list", [])[:1]:
            return Span(self.line_starts[first.lineno - 1] + node.col_offset, span.end, first.lineno)
        return span

    # Expressions

    def value(self, node):
        if node is None:
            return NONE
        return getattr(self, "get_" + type(node).__name__, self.get_other)(node)

    def values(self, nodes):
        return [self.value(node) for node in nodes]

    def operation(self, operator, operands):
        return Expression.operation(self.site(), operator, operands)

    def method_call(self, receiver, name, *operands):
        arguments = [by_position(operand) for operand in operands]
        return Expression.call(self.site(), Expression.attribute(receiver, name), arguments)

    def empty(self, container):
        return Expression.display(self.site(), container, [])

    def get_other(self, node):
        operands = [child for child in ast.iter_child_nodes(node) if isinstance(child, ast.expr)]
        return self.operation(type(node).__name__, self.values(operands))

    def get_JoinedStr(self, node):
        parts = self.values(node.values) or [Expression.literal(Literal.text(""))]
        return functools.reduce(lambda left, right: self.operation("+", [left, right]), parts)

    def get_FormattedValue(self, node):
        if node.format_spec or node.conversion != -1:
            conversion = Expression.literal(literal(node.conversion))
            return self.operation("format", [*self.values([node.value, node.format_spec]), conversion])
        return self.operation("str", [self.value(node.value)])

    def get_Constant(self, node):
        return Expression.literal(literal(node.value))

    def note_mention(self, node):
        name, span = self.resolve(node.id), self.span(node)
        # Before Python 3.12, a name in an f-string may have the wrong position.
        if name.id.startswith("<") or self.source[span.start:span.end] != node.id.encode():
            return
        owner = None if name.scope == Scope.module else self.levels[-1 - name.scope._0].start
        is_assigned = not isinstance(node.ctx, ast.Load)
        is_built_in = hasattr(builtins, name.id)
        self.mentions[span.start] = Mention(span.start, span.end, name.id, owner, is_assigned, is_built_in)

    def get_Name(self, node):
        self.note_mention(node)
        if isinstance(node.ctx, ast.Load):
            return Expression.variable(self.resolve(node.id))
        return self.binding(node.id)

    def get_Attribute(self, node):
        if not isinstance(node.ctx, ast.Load) and len(self.levels) > 1:
            self.reassigned.append(Assignment(self.mangled(node.attr), self.statement_start))
        return Expression.attribute(self.value(node.value), self.mangled(node.attr))

    def get_Subscript(self, node):
        return Expression.item(self.site(), self.value(node.value), self.value(node.slice))

    def get_Slice(self, node):
        return Expression.slice(self.values([node.lower, node.upper, node.step]))

    def get_Starred(self, node):
        return Expression.starred(self.value(node.value))

    def get_Await(self, node):
        return self.value(node.value)

    def get_Lambda(self, node):
        return self.function(node, "<lambda>", Role.plain)

    def note_passed(self, callee, node):
        if isinstance(node, ast.Lambda) and isinstance(node.body, ast.Call):
            node = node.body.func
        if isinstance(node, ast.Name) and not any(node.id in level.local_names for level in self.levels):
            self.passed.append((last_name(callee), node.id))
        elif isinstance(node, ast.Attribute) and last_name(node.value) == "self" and len(self.levels) > 2:
            self.passed.append((last_name(callee), f"{self.levels[1].name}.{node.attr}"))

    def get_Call(self, node):
        for argument in node.args + [each.value for each in node.keywords]:
            self.note_passed(node.func, argument)
        arguments = [by_position(self.value(argument)) for argument in node.args]
        for each in node.keywords:
            marking = self.marking(each) if each in keywords_on_own_lines(node) else Marking.unmarked
            keyword = each.arg and Keyword(each.lineno, self.span(each.value), marking)
            arguments.append(Argument(each.arg or "**", self.value(each.value), keyword))
        is_in_method = len(self.levels) > 2 and self.levels[-2].is_class and self.levels[-1].parameters
        if getattr(node.func, "id", None) == "super" and is_in_method and not arguments:
            receiver = Expression.variable(Name(self.levels[-1].parameters[0], Scope.local(0)))
            arguments = [by_position(Expression.enclosing(1)), by_position(receiver)]
        return Expression.call(self.site(), self.value(node.func), arguments)

    def get_BinOp(self, node):
        return self.operation(OPERATORS[type(node.op)], self.values([node.left, node.right]))

    def get_UnaryOp(self, node):
        return self.operation(OPERATORS[type(node.op)], [self.value(node.operand)])

    def get_Compare(self, node):
        operator = " ".join(OPERATORS[type(each)] for each in node.ops)
        return self.operation(operator, self.values([node.left, *node.comparators]))

    def get_IfExp(self, node):
        return Expression.choice(*self.values([node.test, node.body, node.orelse]))

    def get_List(self, node):
        return Expression.display(self.site(), Container.list, self.values(node.elts))

    def get_Tuple(self, node):
        return Expression.display(self.site(), Container.tuple, self.values(node.elts))

    def get_Set(self, node):
        return Expression.display(self.site(), Container.set, self.values(node.elts))

    def get_Dict(self, node):
        entries = self.made_up_variable()
        steps = [self.statement(node, Action.assign([entries], self.empty(Container.dict), None))]
        for key, value in zip(node.keys, node.values):
            if key:
                target = Expression.item(self.site(), entries, self.value(key))
                action = Action.assign([target], self.value(value), self.span(value))
            else:
                action = Action.evaluate(self.method_call(entries, "update", self.value(value)))
            steps.append(self.statement(value, action, marking=self.marking(value)))
        return Expression.block(steps, entries)

    def get_BoolOp(self, node):
        result = self.value(node.values[-1])
        for operand in reversed(node.values[:-1]):
            first = self.made_up_variable()
            arms = (result, first) if isinstance(node.op, ast.And) else (first, result)
            step = self.statement(operand, Action.assign([first], self.value(operand), None))
            result = Expression.block([step], Expression.choice(first, *arms))
        return result

    def get_NamedExpr(self, node):
        target = self.value(node.target)
        action = Action.assign([target], self.value(node.value), self.span(node.value))
        return Expression.block([self.statement(node, action, marking=self.marking(node))], target)

    def get_Yield(self, node):
        adding = "append" if isinstance(node, ast.Yield) else "extend"
        return self.method_call(self.levels[-1].yielded or NONE, adding, self.value(node.value))

    get_YieldFrom = get_Yield

    def get_ListComp(self, node):
        return self.comprehension(node, self.empty(Container.list), "append", node.elt)

    def get_GeneratorExp(self, node):
        return self.comprehension(node, self.operation("generator", []), "append", node.elt)

    def get_SetComp(self, node):
        return self.comprehension(node, self.empty(Container.set), "add", node.elt)

    def get_DictComp(self, node):
        return self.comprehension(node, self.empty(Container.dict), "__setitem__", node.key, node.value)

    def comprehension(self, node, empty, adding, *parts):
        level, result = self.levels[-1], self.made_up_variable()
        outer_names = dict(level.renamed)
        clauses = []
        for clause in node.generators:
            source = self.value(clause.iter)
            for each in ast.walk(clause.target):
                if isinstance(each, ast.Name):
                    level.renamed[self.mangled(each.id)] = f"<{self.site()}>"
            clauses.append((self.value(clause.target), source, self.values(clause.ifs)))
        action = Action.evaluate(self.method_call(result, adding, *self.values(parts)))
        level.renamed = outer_names
        for target, source, tests in reversed(clauses):
            for test in reversed(tests):
                action = Action.branch([Arm(test, [self.statement(node, action)])], [])
            action = Action.for_each(target, source, Loop([self.statement(node, action)], []))
        start = Action.assign([result], empty, None)
        return Expression.block([self.statement(node, start), self.statement(node, action)], result)
