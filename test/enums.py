#!/usr/bin/env python3
"""Reaches what an enum's member holds in each way, and has Python say whether play has changed it."""
from cases import judge

PRELUDE = """\
import enum, itertools, random
class Clip:
    def __init__(self, ammo): self.ammo = ammo
def same(gun): return gun
"""

# A member's value, more of its class, what it holds, a change to that, and how to undo the change.
HOLDINGS = [
    ("{'ammo': N}", "", "IT.value", "IT.value['ammo'] -= 1", "IT.value['ammo'] = 6"),
    ("[N]", "", "IT.value", "IT.value.pop()", "IT.value[:] = [6]"),
    ("[Clip(N)]", "", "IT.value", "IT._value_.pop()", "IT.value[:] = [Clip(6)]"),
    ("Clip(N)", "", "IT.value", "IT.value.ammo -= 1", "IT.value.ammo = 6"),
    ("('gun', [N])", "", "IT.value", "IT.value[1].pop()", "IT.value[1][:] = [6]"),
    ("[N]", "def fire(self): self.value.pop()", "IT.value", "IT.fire()", "IT.value[:] = [6]"),
    ("[N]", "@property\n    def clip(self): return self.value", "IT.clip", "IT.clip.pop()", "IT.clip[:] = [6]"),
    ("N", "def __init__(self, ammo): self.ammo = ammo", "IT.ammo", "IT.ammo -= 1", "IT.ammo = 6"),
    ("'gun', N", "def __init__(self, kind, n): self.clip = [n]", "IT.clip", "IT.clip.pop()", "IT.clip = [6]"),
]

# A startup, and how play comes by the member.
ROUTES = [
    ("", "gun = Gun$.PISTOL"),
    ("", "gun = Gun$['PISTOL']"),
    ("", "gun = Gun$(Gun$.PISTOL.value)"),
    ("", "gun = getattr(Gun$, 'PISTOL')"),
    ("", "gun = list(Gun$)[-1]"),
    ("", "for gun in Gun$: pass"),
    ("", "for _, gun in Gun$.__members__.items(): pass"),
    ("", "for gun in Gun$: gun = same(gun)"),
    ("", "gun = max(Gun$.PISTOL, Gun$.PISTOL, key=id)"),
    ("", "gun = next(itertools.cycle([Gun$.PISTOL]))"),
    ("rack$ = {'left': Gun$.PISTOL}", "gun = rack$['left']"),
    ("held$ = Gun$.G10", "held$ = Gun$.PISTOL; gun = held$; held$ = Gun$.G10"),
]

# Each enum has 20 spare members before PISTOL. In play, the tracer stops listing a value's constants once it
# has more than 16 (`most_plain_atoms`), and a loop over the enum mustn't lose PISTOL that way.
SPARES = range(10, 30)

changes, harmless = [], []
for value, more, held, change, undo in HOLDINGS:
    members = [f"G{n} = {value.replace('N', str(n))}" for n in SPARES] + [f"PISTOL = {value.replace('N', '6')}"]
    gun = "\n    ".join(["class Gun$(enum.Enum):", *members, more])
    gun += f"\ndef look$(): return {held.replace('IT', 'Gun$.PISTOL')}\n"
    for startup, route in ROUTES:
        # Every case has a local of its own, and puts back the global that it uses.
        restart = startup if "held" in startup else "pass"
        play = route.replace("gun", "gun$x")
        changes.append((gun + startup, f"{play}\n{change.replace('IT', 'gun$x')}", restart))
        harmless.append((gun + startup, f"{play}\nstr({held.replace('IT', 'gun$x')})", restart))
    change, loop = change.replace("IT", "Gun$.PISTOL"), f"for each in [*Gun$][{len(SPARES)}:]: " + undo.replace("IT", "each")
    harmless += [(gun, change, each) for each in [undo.replace("IT", "Gun$.PISTOL"), undo.replace("IT", "Gun$['PISTOL']"), loop]]

    # Python refuses to assign a member or its value, so the patch mustn't either.
    changes.append((gun, change, "pass"))

outcomes = judge(PRELUDE, changes + harmless)
assert sum(map(len, outcomes.values())) == len(changes + harmless) and not outcomes["unconfirmed"], outcomes["unconfirmed"]

# Nothing but a tuple needs doing by hand.
assert all("('gun', [" in startup for startup, _, _ in outcomes["by hand"]), outcomes["by hand"]
