#!/usr/bin/env python3
"""Plays whole games against the built program, a line at a time, and referees them.

The referee unfolds the wedge as a person would, one crease after another, and shares no code with
the program. It checks every refusal, every score, the last pictures and the winner.
"""
import os
import random
import re
import signal
import subprocess

CELLS = {"abcdefgh"[x] + str(y + 1): (x, y) for y in range(8) for x in range(y + 1)}


def unfold(cells, crease):
    """Opens the slope, then the straight crease, and then the crease that's at right angles to it."""
    mirror = {"left": lambda n: -1 - n, "bottom": lambda n: 15 - n}[crease]
    squares = {CELLS[cell] for cell in cells}
    squares |= {(y, x) for x, y in squares}
    squares |= {(mirror(x), y) for x, y in squares}
    squares |= {(x, mirror(y)) for x, y in squares}
    return squares


def region_sizes(squares):
    rest, sizes = set(squares), []
    while rest:
        region = [rest.pop()]
        for x, y in region:
            near = {(x + 1, y), (x - 1, y), (x, y + 1), (x, y - 1)} & rest
            rest -= near
            region += near
        sizes.append(len(region))
    return sizes


def is_allowed(gone, cell):
    paper = set(CELLS) - gone - {cell}
    pieces = [len(region_sizes(unfold(paper, crease))) for crease in ("left", "bottom")]
    return cell not in gone and pieces == [1, 1]


def score(gone, crease):
    sizes = region_sizes(unfold(gone, crease))
    return sum(2 if n <= 2 else 5 if n <= 5 else 13 if n <= 9 else 3 for n in sizes)


def picture(gone, crease):
    cut, span = unfold(gone, crease), range(-8, 8) if crease == "left" else range(16)
    return ["".join("  " if (x, y) in cut else "██" for x in span) for y in span]


def read_reply(program):
    lines = []
    while not lines or not re.match("Your snip|You win|The computer wins|It's a draw", lines[-1]):
        lines.append(program.stdout.readline())
        assert lines[-1], "the program stopped in the middle of a game"
    return "".join(lines)


def play(seed, level, computer_first):
    rng = random.Random(seed)
    command = [os.environ["PROGRAM"], "--seed", str(seed), "--level", level]
    command += ["--computer-first"] * computer_first
    pipes = dict(stdin=subprocess.PIPE, stdout=subprocess.PIPE, encoding="utf-8")
    with subprocess.Popen(command, **pipes) as program:
        reply = read_reply(program)
        gone = set(re.search("comes with (.*) already", reply)[1].split(", "))
        assert score(gone, "left") == score(gone, "bottom"), reply
        turns = []
        while True:
            for who, cell in re.findall(r"^(You|The computer) snips? (\w+)\.$", reply, re.M):
                assert is_allowed(gone, cell), reply
                gone.add(cell)
                turns.append(who)
            yours, theirs = score(gone, "left"), score(gone, "bottom")
            for shown in re.findall(r"Yours: (\d+) +Computer's: (\d+)", reply):
                assert shown == (str(yours), str(theirs)), reply
            if "Your snip?" not in reply:
                break
            cell = rng.choice(sorted(CELLS))
            print(cell, file=program.stdin, flush=True)
            reply = read_reply(program)
            assert reply.startswith(f"You snip {cell}.") == is_allowed(gone, cell), reply
        assert program.wait() == 0

    assert turns == (["The computer", "You"] if computer_first else ["You", "The computer"]) * 7
    rows = zip(picture(gone, "left"), picture(gone, "bottom"))
    assert "\n".join((left.ljust(40) + right).rstrip() for left, right in rows) in reply, reply
    if yours > theirs:
        assert reply.endswith(f"You win, {yours} to {theirs}!\n"), reply
    elif theirs > yours:
        assert reply.endswith(f"The computer wins, {theirs} to {yours}.\n"), reply
    else:
        assert reply.endswith(f"It's a draw, at {yours} each.\n"), reply


signal.alarm(120)  # A prompt that's never flushed would hang both sides.
for seed in range(60):
    play(seed, ["easy", "normal", "hard"][seed % 3], seed % 2 == 1)
