#!/usr/bin/env python3
"""Plays whole games against the built program, a line at a time, and referees them.

The referee unfolds the wedge as a person would, one crease after another, and shares no code with
the program. It works out each whole reply, given the cell that the computer or a hint chose.
"""
import os
import random
import re
import signal
import subprocess
from concurrent.futures import ProcessPoolExecutor
from functools import cache
from itertools import permutations, zip_longest

CELLS = {"abcdefgh"[x] + str(y + 1): (x, y) for y in range(8) for x in range(y + 1)}
OWNERS = ("Yours", "Computer's")  # A pair of folds is in this order too.
KINDS = ("pinhole", "petal", "window", "gash")
POINTS = {"left": (2, 5, 13, 3), "bottom": (2, 5, 13, 3), "diamond": (4, 8, 16, 3)}

# Each fold's mirrors, in the order in which it's opened.
MIRRORS = {
    "left": [lambda x, y: (y, x), lambda x, y: (-1 - x, y), lambda x, y: (x, -1 - y)],
    "bottom": [lambda x, y: (y, x), lambda x, y: (x, 15 - y), lambda x, y: (15 - x, y)],
    "diamond": [lambda x, y: (-1 - x, y), lambda x, y: (x, 15 - y)],
}


def unfold(cells, fold):
    squares = {CELLS[cell] for cell in cells}
    for mirror in MIRRORS[fold]:
        squares |= {mirror(x, y) for x, y in squares}
    return squares


def regions(squares):
    rest, found = set(squares), set()
    while rest:
        region = [rest.pop()]
        for x, y in region:
            for near in (x + 1, y), (x - 1, y), (x, y + 1), (x, y - 1):
                if near in rest:
                    rest.remove(near)
                    region.append(near)
        found.add(frozenset(region))
    return found


@cache
def snip_refusal(folds, gone, cell):
    """Returns None if the snip is allowed."""
    if cell in gone:
        return f"{cell} is already gone."
    paper = set(CELLS) - gone - {cell}
    broken = tuple(len(regions(unfold(paper, fold))) != 1 for fold in folds)
    whose = {
        (True, False): "your snowflake",
        (False, True): "the computer's snowflake",
        (True, True): "both snowflakes",
    }
    return f"Snipping {cell} would break {whose[broken]} apart." if any(broken) else None


def patch_refusal(gone, has_patch, computer_snips, cell):
    """Returns None if the patch is allowed."""
    if not has_patch:
        return "You've already used your patch."
    if computer_snips == 7:
        return "It's too late to patch, as the computer has no snips left."
    if cell not in gone:
        return f"{cell} is still there."
    x, y = CELLS[cell]
    if not any(abs(x - u) + abs(y - v) == 1 for name, (u, v) in CELLS.items() if name not in gone):
        return f"Patching {cell} would leave a loose piece, as there's no paper beside it."
    return None


def kind(hole):
    n = len(hole)
    return "pinhole" if n <= 2 else "petal" if n <= 5 else "window" if n <= 9 else "gash"


@cache
def score(gone, fold):
    return sum(POINTS[fold][KINDS.index(kind(hole))] for hole in regions(unfold(gone, fold)))


def counts(holes, fold):
    """Yields words such as "4 petals", with the count and the points for each."""
    for name, points in zip(KINDS, POINTS[fold]):
        if count := sum(kind(hole) == name for hole in holes):
            plural = "" if count == 1 else "es" if name == "gash" else "s"
            yield f"{count} {name}{plural}", count, points


def listed(holes, fold):
    text = " and ".join(words for words, _, _ in counts(holes, fold))
    return text.replace(" and ", ", ", text.count(" and ") - 1)


def snip_effects(folds, gone, cell):
    text = ""
    for owner, fold in zip(OWNERS, folds):
        had, has = regions(unfold(gone, fold)), regions(unfold(gone | {cell}, fold))
        made, lost = listed(has - had, fold), listed(had - has, fold)
        (size,) = {len(hole) for hole in has - had}
        gain = score(gone | {cell}, fold) - score(gone, fold)
        text += f"  {owner:10} {gain:+4}  {made} of size {size}{lost and ', from ' + lost}\n"
    return text


def patch_effects(folds, gone, cell):
    gains = (score(gone - {cell}, fold) - score(gone, fold) for fold in folds)
    return "".join(f"  {owner:10} {gain:+4}\n" for owner, gain in zip(OWNERS, gains))


def large_picture(paper, xs, ys):
    return ["".join("██" if (x, y) in paper else "  " for x in xs) for y in ys]


def small_picture(paper, xs, ys):
    block = lambda x, y: " ▄▀█"[2 * ((x, y) in paper) + ((x, y + 1) in paper)]
    return ["".join(block(x, y) for x in xs) for y in ys[::2]]


def snowflakes(folds, gone, picture):
    for owner, fold in zip(OWNERS, folds):
        whole, cut = unfold(CELLS, fold), unfold(gone, fold)
        xs, ys = (sorted(set(axis)) for axis in zip(*whole))
        tally = [f"{words} x {each} = {n * each}" for words, n, each in counts(regions(cut), fold)]
        yield [f"{owner}: {score(gone, fold)}", *picture(whole - cut, xs, ys), *tally]


def beside(columns, width):
    rows = zip_longest(*columns, fillvalue="")
    return "".join("".join(part.ljust(width) for part in row).rstrip() + "\n" for row in rows)


def board(folds, gone):
    mark = lambda cell: "." if cell in gone else "+" if snip_refusal(folds, gone, cell) else "#"
    rows = [f"{n}  " + " ".join(mark(cell) for cell in CELLS if cell[1] == n) for n in "12345678"]
    wedge = ["The wedge", *rows, "   a b c d e f g h"]
    return beside([wedge, *snowflakes(folds, gone, small_picture)], 26)


def ending(folds, gone):
    yours, theirs = (score(gone, fold) for fold in folds)
    if yours > theirs:
        verdict = f"You win, {yours} to {theirs}!"
    elif theirs > yours:
        verdict = f"The computer wins, {theirs} to {yours}."
    else:
        verdict = f"It's a draw, at {yours} each."
    pictures = beside(snowflakes(folds, gone, large_picture), 40)
    return f"The scissors are down, and the sheets unfold.\n\n{pictures}\n{verdict}\n"


class Game:
    """Follows a game. Each method returns what the program should have printed."""

    def __init__(self, folds, dealt):
        self.folds, self.gone, self.turns_left = folds, frozenset(dealt), 14
        self.has_patch, self.computer_snips = True, 0
        assert len(self.gone) == 3, dealt
        assert score(self.gone, folds[0]) == score(self.gone, folds[1]), dealt

    def prompt(self):
        return f"\nYour snip? ({(self.turns_left + 1) // 2} left)\n"

    def snip(self, who, cell):
        assert not snip_refusal(self.folds, self.gone, cell), (self.gone, cell)
        report = f"{who} {cell}.\n{snip_effects(self.folds, self.gone, cell)}"
        self.gone |= {cell}
        self.turns_left -= 1
        return report

    def patch(self, cell):
        report = f"You patch {cell}.\n{patch_effects(self.folds, self.gone, cell)}"
        self.gone, self.has_patch = self.gone - {cell}, False
        assert all(len(regions(unfold(set(CELLS) - self.gone, fold))) == 1 for fold in self.folds)
        return report

    def computers_turn(self, reply):
        if self.turns_left == 0:
            return ""
        self.computer_snips += 1
        return self.snip("The computer snips", re.search(r"The computer snips (\w+)", reply)[1])

    def position(self):
        if self.turns_left == 0:
            return "\n" + ending(self.folds, self.gone)
        return "\n" + board(self.folds, self.gone) + self.prompt()

    def answer_snip(self, cell, is_preview, reply):
        if reason := snip_refusal(self.folds, self.gone, cell):
            return f"{reason}\n{self.prompt()}"
        if is_preview:
            effects = snip_effects(self.folds, self.gone, cell)
            return f"If you snip {cell}:\n{effects}{self.prompt()}"
        return self.snip("You snip", cell) + self.computers_turn(reply) + self.position()

    def answer_patch(self, cell, is_preview):
        if reason := patch_refusal(self.gone, self.has_patch, self.computer_snips, cell):
            return f"{reason}\n{self.prompt()}"
        if is_preview:
            effects = patch_effects(self.folds, self.gone, cell)
            return f"If you patch {cell}:\n{effects}{self.prompt()}"
        return self.patch(cell) + self.position()

    def respond(self, line, reply):
        """The program's reply is only read for the cell that the computer or a hint chose."""
        is_preview = line.startswith("try ")
        match line.removeprefix("try ").split():
            case ["show"]:
                return board(self.folds, self.gone) + self.prompt()
            case ["hint"]:
                cell = reply.split()[0]
                assert not snip_refusal(self.folds, self.gone, cell), reply
                return f"{cell} looks good. " + self.respond(f"try {cell}", reply)
            case ["patch", cell]:
                return self.answer_patch(cell, is_preview)
            case [cell]:
                return self.answer_snip(cell, is_preview, reply)
        raise ValueError(f"the referee has no answer to {line!r}")


def read_reply(program):
    lines = []
    while not lines or not re.match("Your snip|You win|The computer wins|It's a draw", lines[-1]):
        lines.append(program.stdout.readline())
        assert lines[-1], "the program stopped in the middle of a game"
    return "".join(lines)


def play(folds, seed, level, computer_first, with_patch):
    rng = random.Random(seed)
    patch_from = 14 - seed % 14  # Loose cells seldom turn up until late in a game.
    command = [os.environ["PROGRAM"], "--seed", str(seed), "--level", level]
    command += ["--fold", folds[0], "--computer-fold", folds[1]]
    command += ["--computer-first"] * computer_first
    pipes = dict(stdin=subprocess.PIPE, stdout=subprocess.PIPE, encoding="utf-8")
    with subprocess.Popen(command, **pipes) as program:
        dealt, reply = read_reply(program).split("comes with ")[1].split(" already snipped.\n")
        game = Game(folds, dealt.split(", "))
        expected = (game.computers_turn(reply) if computer_first else "") + game.position()
        while True:
            assert reply == expected, f"{command[1:]} printed\n{reply}\nand not\n{expected}"
            if game.turns_left == 0:
                break
            cell = rng.choice(sorted(CELLS))
            line = rng.choice([cell] * 5 + [f"try {cell}", "hint", "show"])
            if with_patch and game.turns_left <= patch_from and rng.random() < 0.5:
                cell = rng.choice([cell, *sorted(game.gone)])
                line = rng.choice([f"patch {cell}"] + [f"try patch {cell}"] * 2)
            print(line, file=program.stdin, flush=True)
            reply = read_reply(program)
            expected = game.respond(line, reply)
        assert program.stdout.read() == "" and program.wait() == 0


def play_pairing(folds):
    signal.alarm(120)  # A prompt that's never flushed would hang both sides.
    for seed in range(120):
        play(folds, seed, ["easy", "normal", "hard"][seed % 3], seed % 2 == 1, seed >= 60)
    signal.alarm(0)


if __name__ == "__main__":
    with ProcessPoolExecutor(3) as pool:
        list(pool.map(play_pairing, permutations(MIRRORS, 2)))
