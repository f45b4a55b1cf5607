#!/usr/bin/env python3
"""Keeps a number and a template's list in each kind of record, and has Python say which restarts restore them."""
from cases import judge

PRELUDE = """\
import copy, dataclasses
from collections import namedtuple
from types import SimpleNamespace
from typing import NamedTuple
@dataclasses.dataclass
class Data:
    hp: int
    bag: list
class Typed(NamedTuple):
    hp: int
    bag: list
class Built(namedtuple("Built", "hp")):
    pass
Spaced, Listed = namedtuple("Spaced", "hp, bag"), namedtuple("Listed", ["hp", "bag"])
"""
TUPLES = [
    "Typed(HP, BAG)", "Typed(bag=BAG, hp=HP)", "Typed(0, BAG)._replace(hp=HP)", "Typed(HP, [])._replace(bag=BAG)",
    "Spaced(HP, BAG)", "Listed(bag=BAG, hp=HP)", "Spaced(0, BAG)._replace(hp=HP)", "Listed(HP, [])._replace(bag=BAG)",
]
OTHERS = [
    "Data(HP, BAG)", "dataclasses.replace(Data(0, BAG), hp=HP)", "dataclasses.replace(Data(HP, []), bag=BAG)",
    "SimpleNamespace(hp=HP, bag=BAG)", "SimpleNamespace(**dict(hp=HP, bag=BAG))",
    "copy.copy(SimpleNamespace(hp=HP, bag=BAG))",
]


def made(record, hp, bag):
    return "it$ = " + record.replace("HP", hp).replace("BAG", bag)


outcomes = judge(PRELUDE, [
    (f"T$ = [1]\n{made(record, '3', bag)}", change, restart)
    for record in TUPLES + OTHERS for bag in ["T$", "list(T$)"]
    for change in ["it$.bag.append(2)", "it$[1].append(2)", "hp, bag = it$; bag.clear()", "it$.hp -= 1", "it$ = None"]
    for restart in [made(record, "3", bag), made(record, "4", bag), "pass"]
    + ["it$.hp = 3; it$.bag[:] = [1]"] * (record in OTHERS)
])
assert judge(PRELUDE, [("it$ = Built(3)", "it$ = None", "it$ = Built(4)")])["patched"]
assert not outcomes["unconfirmed"], outcomes["unconfirmed"]
assert len(outcomes["by hand"]) * 10 < len(outcomes["patched"])
