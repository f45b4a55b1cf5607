#!/usr/bin/env python3
"""Makes generators that change things, uses them or not, and has Python say just what's left over."""
import itertools
import textwrap
import types

from cases import judge

STARTUP = """\
frozen$, foes$, pace$, it$ = True, [0], 1, None
def script$(out, step):
    global frozen$
{body}
class Level$:
    def __iter__(self): yield from script$(foes$, pace$)
{making}
def look$():
    seen = [frozen$, list(foes$), pace$]
    if isinstance(it$, Iterator): seen += [next(it$, None), next(it$, None)]
    return seen + [frozen$, list(foes$)]"""
PRELUDE = "import collections, heapq, itertools, math, engine\nfrom collections.abc import Iterator\n"
ENGINE = types.ModuleType("engine")
ENGINE.start = lambda generator: None
ENGINE.finish = list
ENGINE.show_progress = lambda generator: (each for each in generator)

# Each is repeated by a loop that can end, and by one that can't.
TURNS = ["frozen$ = False\nout.append(step)\nyield (n := n + 1)", "frozen$ = None\nfoes$.append(pace$)\nyield (n := n + step)"]
LOOPS = ["n = 0\nfor _ in range(3):", "n = 0\nwhile True:"]
MADE = "script$(foes$, pace$)"
RESETS = ["frozen$ = True", "foes$[:] = [0]", "pace$ = 1"]

# These leave the body waiting.
WRAPPED = [
    "MADE", "iter(MADE)", "enumerate(MADE)", "zip(range(9), MADE)", "iter(Level$())", "itertools.cycle(MADE)",
    "itertools.chain(MADE, [7])", "itertools.islice(enumerate(MADE), 9)", "itertools.chain.from_iterable([MADE])",
    "itertools.cycle(itertools.chain(MADE))", "(lambda: MADE)()", "MADE or None",
]
UNUSED = [*WRAPPED, "[MADE]", "{'intro': MADE}", "engine.start(MADE)", "engine.show_progress(MADE)", "bool(MADE)"]
ADVANCING = [
    "next(it$)", "it$.send(None)", "it$.__next__()", "for _ in it$: break", "any(it$)", "1 in it$",
    "next(iter(it$))", "list(itertools.islice(it$, 1))", "engine.finish(zip([0], it$))",
]
GOING_THROUGH = [
    "for _ in IT: pass", "list(IT)", "[*IT]", "[n for n in IT]", "sum(IT)", "all(IT)", "sorted(IT)", "max(IT)",
    "set(IT)", "first, *rest = IT", "[].extend(IT)", "collections.deque(IT, maxlen=0)", "collections.Counter(IT)",
    "9 in IT", "''.join(map(str, IT))", "sum(n for n in IT)", "math.prod(IT)", "heapq.nlargest(2, IT)", "bytes(IT)",
    "{0}.issubset(IT)", "list(map(max, [5, 5, 5], IT))", "list(itertools.product(IT))",
    *[f"list({wrapped.replace('MADE', 'IT')})" for wrapped in WRAPPED if "cycle" not in wrapped and "MADE" in wrapped],
]


def startup_of(body, making):
    return STARTUP.format(body=textwrap.indent(body, "    "), making=making.replace("MADE", MADE))


def looped(loop, turn):
    return f"{loop}\n{textwrap.indent(turn, '    ')}"


def expect_exact(cases):
    """Just the games that really have a leftover are told of one, and the patch fixes them."""
    outcomes = judge(PRELUDE, cases, engine=ENGINE)
    wrong = [f"{outcome}: {case}" for outcome in ["unconfirmed", "by hand"] for case in outcomes[outcome]]
    assert not wrong, "\n".join(wrong)
    assert len(outcomes["clear"] + outcomes["patched"]) == len(cases), "Python refused some"


def advanced_by_play(body, wrapped, advancing):
    """The restart makes it anew, before or after its other lines, and may leave out one of them or that."""
    making = f"it$ = {wrapped}"
    line = making.replace("MADE", MADE)
    restarts = [[*RESETS, line], [RESETS[2], line, *RESETS[:2]], [*RESETS[1:], line], [*RESETS[::2], line], RESETS]
    return [(startup_of(body, making), f"{advancing}\npace$ += 1", "\n".join(lines)) for lines in restarts]


bodies = [looped(loop, turn) for loop in LOOPS for turn in TURNS]
expect_exact([
    case for body in bodies for wrapped, advancing in [
        *[(each, ADVANCING[0]) for each in [*WRAPPED, "engine.show_progress(MADE)"]],
        *[("MADE", each) for each in ADVANCING[1:]],
    ]
    for case in advanced_by_play(body, wrapped, advancing)
])

# What it's given is worked out at once, and a list that it's given stays that list.
expect_exact([
    (startup_of(looped(loop, TURNS[0]), "it$ = MADE"), "next(it$)\npace$ += len(foes$)", "\n".join(lines))
    for loop in LOOPS for lines in itertools.permutations([f"it$ = {MADE}", "foes$ = [0]", RESETS[0], RESETS[2]])
])

# One that's never used neither changes a starting value nor resets anything.
PLAY = "frozen$ = False\nfoes$.append(1)"
SPOILING, RESETTING = "frozen$ = False\nout.append(5)\nyield 1", "frozen$ = True\nout[:] = [0]\nyield 1"
expect_exact([
    (startup_of(looped(loop, turn), f"spare$x = {unused}"), PLAY, "\n".join(lines).replace("MADE", MADE))
    for loop in LOOPS for turn in [SPOILING, RESETTING] for unused in UNUSED
    for lines in [[f"spare$x = {unused}"], [*RESETS, f"spare$x = {unused}"]]
])

# One that's gone through does its work there, in the startup or the restart, and only once.
expect_exact([
    case for use in GOING_THROUGH
    for lines in [use.replace("IT", MADE), f"kept$x = {MADE}\nfrozen$ = None\n{use.replace('IT', 'kept$x')}"]
    for case in [
        (startup_of(RESETTING, ""), PLAY, lines),
        (startup_of(SPOILING, lines), "frozen$ = True", "frozen$ = False"),
        (startup_of(SPOILING, lines), "frozen$ = True", "pass"),
    ]
] + [
    (startup_of(RESETTING, ""), PLAY, f"kept$x = {MADE}\nlist(kept$x)\nfrozen$ = False\nlist(kept$x)"),
    (startup_of(RESETTING, ""), PLAY, f"kept$x = {MADE}\nif len(foes$) > 5: list(kept$x)"),
])
