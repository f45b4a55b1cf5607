"""As much of pygame's rectangles, vectors and groups as the made-up games use. It was never compared with pygame."""
import sys


def flat(arguments):
    return [n for each in arguments for n in (flat(each) if hasattr(each, "__iter__") else [each])]


def edge(position, size, halves):
    def offset(rect):
        return getattr(rect, size) * halves // 2

    return property(
        lambda rect: getattr(rect, position) + offset(rect), lambda rect, n: setattr(rect, position, n - offset(rect))
    )


def pair(first, second):
    def assign(thing, values):
        for name, n in zip([first, second], values, strict=True):
            setattr(thing, name, n)

    return property(lambda thing: (getattr(thing, first), getattr(thing, second)), assign)


def alias(name):
    return property(lambda thing: getattr(thing, name), lambda thing, n: setattr(thing, name, n))


class Numbers:
    """What a rectangle and a vector have in common."""

    def __init__(self, *arguments):
        self.update(*arguments)

    def __iter__(self):
        return (getattr(self, name) for name in self.fields)

    def __getitem__(self, at):
        return list(self)[at]

    def __setitem__(self, at, n):
        setattr(self, self.fields[at], n)

    def __eq__(self, other):
        return list(self) == list(other)

    def __repr__(self):
        return f"{type(self).__name__}{tuple(map(float, self))}"

    def copy(self):
        return type(self)(self)


class Rect(Numbers):
    fields = ["x", "y", "width", "height"]
    w, h = alias("width"), alias("height")
    left, centerx, right = (edge("x", "width", halves) for halves in range(3))
    top, centery, bottom = (edge("y", "height", halves) for halves in range(3))
    topleft, center, midbottom = pair("left", "top"), pair("centerx", "centery"), pair("centerx", "bottom")
    size = pair("width", "height")

    def update(self, *arguments):
        self.x, self.y, self.width, self.height = flat(arguments)

    def move_ip(self, *offset):
        self.topleft = Vector2(self.topleft) + flat(offset)

    def move(self, *offset):
        return Rect(Vector2(self.topleft) + flat(offset), self.size)

    def inflate_ip(self, across, down):
        self.update(self.x - across // 2, self.y - down // 2, self.width + across, self.height + down)

    def colliderect(self, other):
        return self.x < other.right and other.x < self.right and self.y < other.bottom and other.y < self.bottom


class Vector2(Numbers):
    fields = ["x", "y"]
    xy = pair("x", "y")

    def update(self, *arguments):
        numbers = flat(arguments) or [0]
        self.x, self.y = numbers * 2 if len(numbers) == 1 else numbers

    def __add__(self, other):
        return Vector2(self.x + other[0], self.y + other[1])

    def __mul__(self, n):
        return Vector2(self.x * n, self.y * n)

    def __iadd__(self, other):
        self.update(self + other)
        return self

    def __imul__(self, n):
        self.update(self * n)
        return self

    def rotate_ip(self, degrees):
        for _ in range(degrees // 90):
            self.xy = -self.y, self.x


class Surface:
    def __init__(self, size):
        self.size = size

    def get_rect(self, **anchors):
        rect = Rect(0, 0, self.size)
        for name, value in anchors.items():
            setattr(rect, name, value)
        return rect


class Sprite:
    def __init__(self, *groups):
        self._groups = []
        self.add(*groups)

    def add(self, *groups):
        for group in groups:
            group.add(self)

    def remove(self, *groups):
        for group in groups:
            group.remove(self)

    def kill(self):
        self.remove(*self._groups)

    def __repr__(self):
        return repr({name: value for name, value in sorted(vars(self).items()) if name != "_groups"})


class Group:
    def __init__(self, *sprites):
        self._sprites = []
        self.add(*sprites)

    def sprites(self):
        return list(self._sprites)

    def __iter__(self):
        return iter(self.sprites())

    def __len__(self):
        return len(self._sprites)

    def add(self, *sprites):
        for sprite in flat(sprites):
            if sprite not in self._sprites:
                self._sprites.append(sprite)
                sprite._groups.append(self)

    def remove(self, *sprites):
        for sprite in flat(sprites):
            if sprite in self._sprites:
                self._sprites.remove(sprite)
                sprite._groups.remove(self)

    def empty(self):
        self.remove(self)

    def copy(self):
        return type(self)(self)

    def update(self):
        for sprite in self:
            sprite.update()

    def __repr__(self):
        return f"{type(self).__name__}({sorted(map(repr, self))})"  # A group has no order.


class GroupSingle(Group):
    def add(self, *sprites):
        for sprite in flat(sprites):
            self.empty()
            super().add(sprite)

    sprite = property(lambda group: next(iter(group), None), add)


def spritecollide(sprite, group, dokill):
    hit = [each for each in group if sprite.rect.colliderect(each.rect)]
    for each in hit * dokill:
        each.kill()
    return hit


def groupcollide(first, second, kill_first, kill_second):
    hits = {sprite: hit for sprite in first if (hit := spritecollide(sprite, second, kill_second))}
    for sprite in list(hits) * kill_first:
        sprite.kill()
    return hits


math = sprite = sys.modules[__name__]
