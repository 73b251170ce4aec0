#!/usr/bin/env python3
"""Plays whole games against the built program, a line at a time, and referees them.

The referee unfolds the wedge as a person would, one crease after another, and shares no code with
the program. It works out each whole reply, given the cell that the computer or a hint chose.
"""
import os
import random
import re
import signal
import subprocess
from functools import cache
from itertools import zip_longest

CELLS = {"abcdefgh"[x] + str(y + 1): (x, y) for y in range(8) for x in range(y + 1)}
OWNERS = {"left": "Yours", "bottom": "Computer's"}
POINTS = {"pinhole": 2, "petal": 5, "window": 13, "gash": 3}


def unfold(cells, crease):
    """Opens the slope, then the straight crease, and then the crease that's at right angles to it."""
    mirror = {"left": lambda n: -1 - n, "bottom": lambda n: 15 - n}[crease]
    squares = {CELLS[cell] for cell in cells}
    squares |= {(y, x) for x, y in squares}
    squares |= {(mirror(x), y) for x, y in squares}
    squares |= {(x, mirror(y)) for x, y in squares}
    return squares


def regions(squares):
    rest, found = set(squares), set()
    while rest:
        region = [rest.pop()]
        for x, y in region:
            near = {(x + 1, y), (x - 1, y), (x, y + 1), (x, y - 1)} & rest
            rest -= near
            region += near
        found.add(frozenset(region))
    return found


@cache
def refusal(gone, cell):
    """Returns None if the snip is allowed."""
    if cell in gone:
        return f"{cell} is already gone."
    paper = set(CELLS) - gone - {cell}
    broken = tuple(crease for crease in OWNERS if len(regions(unfold(paper, crease))) != 1)
    whose = {
        ("left",): "your snowflake",
        ("bottom",): "the computer's snowflake",
        ("left", "bottom"): "both snowflakes",
    }
    return f"Snipping {cell} would break {whose[broken]} apart." if broken else None


def kind(hole):
    n = len(hole)
    return "pinhole" if n <= 2 else "petal" if n <= 5 else "window" if n <= 9 else "gash"


def score(gone, crease):
    return sum(POINTS[kind(hole)] for hole in regions(unfold(gone, crease)))


def counts(holes):
    """Yields words such as "4 petals", with the count and the points for each."""
    for name, points in POINTS.items():
        if count := sum(kind(hole) == name for hole in holes):
            plural = "" if count == 1 else "es" if name == "gash" else "s"
            yield f"{count} {name}{plural}", count, points


def listed(holes):
    text = " and ".join(words for words, _, _ in counts(holes))
    return text.replace(" and ", ", ", text.count(" and ") - 1)


def effects(gone, cell):
    text = ""
    for crease, owner in OWNERS.items():
        had, has = regions(unfold(gone, crease)), regions(unfold(gone | {cell}, crease))
        made, lost = listed(has - had), listed(had - has)
        (size,) = {len(hole) for hole in has - had}
        gain = score(gone | {cell}, crease) - score(gone, crease)
        text += f"  {owner:10} {gain:+4}  {made} of size {size}{lost and ', from ' + lost}\n"
    return text


def large_picture(cut, span):
    return ["".join("  " if (x, y) in cut else "██" for x in span) for y in span]


def small_picture(cut, span):
    block = lambda x, y: "█▀▄ "[2 * ((x, y) in cut) + ((x, y + 1) in cut)]
    return ["".join(block(x, y) for x in span) for y in span[::2]]


def snowflake(gone, crease, picture):
    cut, span = unfold(gone, crease), range(-8, 8) if crease == "left" else range(16)
    tally = [f"{words} x {points} = {n * points}" for words, n, points in counts(regions(cut))]
    return [f"{OWNERS[crease]}: {score(gone, crease)}", *picture(cut, span), *tally]


def beside(columns, width):
    rows = zip_longest(*columns, fillvalue="")
    return "".join("".join(part.ljust(width) for part in row).rstrip() + "\n" for row in rows)


def board(gone):
    mark = lambda cell: "." if cell in gone else "+" if refusal(gone, cell) else "#"
    rows = [f"{n}  " + " ".join(mark(cell) for cell in CELLS if cell[1] == n) for n in "12345678"]
    wedge = ["The wedge", *rows, "   a b c d e f g h"]
    return beside([wedge, *(snowflake(gone, crease, small_picture) for crease in OWNERS)], 26)


def ending(gone):
    yours, theirs = score(gone, "left"), score(gone, "bottom")
    if yours > theirs:
        verdict = f"You win, {yours} to {theirs}!"
    elif theirs > yours:
        verdict = f"The computer wins, {theirs} to {yours}."
    else:
        verdict = f"It's a draw, at {yours} each."
    pictures = beside([snowflake(gone, crease, large_picture) for crease in OWNERS], 40)
    return f"The scissors are down, and the sheets unfold.\n\n{pictures}\n{verdict}\n"


class Game:
    """Follows a game. Each method returns what the program should have printed."""

    def __init__(self, dealt):
        self.gone, self.turns_left = frozenset(dealt), 14
        assert len(self.gone) == 3 and score(self.gone, "left") == score(self.gone, "bottom"), dealt

    def prompt(self):
        return f"\nYour snip? ({(self.turns_left + 1) // 2} left)\n"

    def snip(self, who, cell):
        assert not refusal(self.gone, cell), (self.gone, cell)
        report = f"{who} {cell}.\n{effects(self.gone, cell)}"
        self.gone |= {cell}
        self.turns_left -= 1
        return report

    def computers_turn(self, reply):
        if self.turns_left == 0:
            return ""
        return self.snip("The computer snips", re.search(r"The computer snips (\w+)", reply)[1])

    def position(self):
        return "\n" + (board(self.gone) + self.prompt() if self.turns_left else ending(self.gone))

    def respond(self, line, reply):
        if line == "show":
            return board(self.gone) + self.prompt()
        if line == "hint":
            cell = reply.split()[0]
            assert not refusal(self.gone, cell), reply
            return f"{cell} looks good. " + self.respond(f"try {cell}", reply)
        cell = line.removeprefix("try ")
        if reason := refusal(self.gone, cell):
            return f"{reason}\n{self.prompt()}"
        if line.startswith("try "):
            return f"If you snip {cell}:\n{effects(self.gone, cell)}{self.prompt()}"
        return self.snip("You snip", cell) + self.computers_turn(reply) + self.position()


def read_reply(program):
    lines = []
    while not lines or not re.match("Your snip|You win|The computer wins|It's a draw", lines[-1]):
        lines.append(program.stdout.readline())
        assert lines[-1], "the program stopped in the middle of a game"
    return "".join(lines)


def play(seed, level, computer_first):
    rng = random.Random(seed)
    command = [os.environ["PROGRAM"], "--seed", str(seed), "--level", level]
    command += ["--computer-first"] * computer_first
    pipes = dict(stdin=subprocess.PIPE, stdout=subprocess.PIPE, encoding="utf-8")
    with subprocess.Popen(command, **pipes) as program:
        dealt, reply = read_reply(program).split("comes with ")[1].split(" already snipped.\n")
        game = Game(dealt.split(", "))
        expected = (game.computers_turn(reply) if computer_first else "") + game.position()
        while True:
            assert reply == expected, f"{command[1:]} printed\n{reply}\nand not\n{expected}"
            if game.turns_left == 0:
                break
            cell = rng.choice(sorted(CELLS))
            line = rng.choice([cell] * 5 + [f"try {cell}", "hint", "show"])
            print(line, file=program.stdin, flush=True)
            reply = read_reply(program)
            expected = game.respond(line, reply)
        assert program.stdout.read() == "" and program.wait() == 0


signal.alarm(120)  # A prompt that's never flushed would hang both sides.
for seed in range(60):
    play(seed, ["easy", "normal", "hard"][seed % 3], seed % 2 == 1)
