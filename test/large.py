#!/usr/bin/env python3
"""Runs the built program on very wide and very deep breakdowns, and types each command into it."""
import fcntl
import json
import os
import pty
import select
import struct
import subprocess
import termios
import time

PROGRAM = os.environ["PROGRAM"]
SIZE = int(os.environ.get("SIZE", 20_000))
DOWN, END, LEFT, RIGHT = "\x1b[B", "\x1b[F", "\x1b[D", "\x1b[C"


def wide():
    """One kit with SIZE different parts, in each of two boxes."""
    parts = [{"name": f"part {n}", "stock": 1, "pack_size": 4, "pack_price": 1} for n in range(SIZE)]
    kit = {"name": "kit", "contains": {part["name"]: 1 for part in parts}}
    box = {"name": "box", "contains": {"kit": 1}}
    # Three bikes need 6 of each part. With 1 on the shelf, that's 2 packs.
    return [{"name": "bike", "contains": {"box": 2}}, box, kit] + parts, SIZE * 2


def deep():
    """A chain of SIZE assemblies, which each take a bolt."""
    chain = [{"name": f"a {n}", "contains": {f"a {n + 1}": 1, "bolt": 1}} for n in range(SIZE)]
    chain[-1]["contains"] = {"bolt": 1}
    return chain + [{"name": "bolt", "pack_size": 3, "pack_price": 1}], SIZE


def write_job(items):
    with open("job.json", "w") as file:
        json.dump({"order": 3, "items": items}, file)


def read_job():
    with open("job.json") as file:
        return json.load(file)


def printout():
    printed = subprocess.run([PROGRAM, "job.json", "--print"], capture_output=True, check=True)
    return printed.stdout.decode()


def check_saved(order, expected):
    """The file has this order, and `expected` is all that's on the shelf."""
    saved = read_job()
    left = {item["name"]: item["stock"] for item in saved["items"] if item["stock"]}
    assert saved["order"] == order and left == expected, list(left.items())[:5]


def check_printout(items, cost):
    _, to_assemble, to_buy, total = printout().split("\n\n")
    assert total == f"Total cost: {cost:,}.00\n", total

    # Every item that the product uses is short, so each has a row below a title and the headings.
    listed = [row.split("  ")[0] for text in (to_assemble, to_buy) for row in text.split("\n")[2:]]
    used = [items[0]["name"], *{name for item in items for name in item.get("contains", {})}]
    assert sorted(listed) == sorted(used), (len(listed), len(used))


def type_keys(keys):
    """Types the keys once the screen is up, and waits for the program to end."""
    ours, theirs = pty.openpty()
    fcntl.ioctl(theirs, termios.TIOCSWINSZ, struct.pack("HHHH", 24, 80, 0, 0))
    child = subprocess.Popen([PROGRAM, "job.json"], stdin=theirs, stdout=theirs, stderr=theirs)
    os.close(theirs)
    shown = b""
    try:
        while select.select([ours], [], [], 50)[0]:
            try:
                shown += os.read(ours, 1 << 16)
            except OSError:  # The program has closed the terminal.
                break
            if keys and b"Total cost" in shown:
                os.write(ours, keys.encode())
                keys = ""
        # A development build prints the stack of a slow frame, which has this function in it.
        shown = shown.replace(b"Session.render_undoing_panics", b"")
        assert child.wait(5) == 0 and b"panic" not in shown, shown[-2000:]
    finally:
        child.kill()
        os.close(ours)


def edit_and_regroup(shape):
    """Each edit is undone, so only the regrouping is left, which can't change the cost."""
    items, cost = shape()
    write_job(items)
    check_printout(items, cost)

    edits = "aNut\rn2\rd" + "uuu" + "s9\ru" + "e!\ru" + "o9\ru" + "2341"
    regrouping = f"{DOWN * 2}x{LEFT}{RIGHT}{END}gBag\r{DOWN}m{LEFT * 3}m\r"
    type_keys(edits + regrouping + "urq")
    saved = read_job()["items"]
    assert saved[-1] == {"name": "Bag", "stock": 0, "contains": {}}, saved[-1]
    check_printout(saved, cost)


def leave_all_to_check(shape):
    """Every assembly is on the shelf, and all are to check once the deepest one gains a part."""
    items, _ = shape()
    assemblies = [item for item in items if "contains" in item]
    for item in assemblies:
        item["stock"] = 1
        item["contains"].pop("bolt", None)  # This leaves the deepest one at the end of the tree.
    write_job(items)

    type_keys(f"{END}aNut\rur2341q")
    _, to_check = printout().split("To check, and not used above\n")
    rows = [row.rsplit(None, 1) for row in to_check.splitlines()]
    assert rows == sorted([item["name"], "1"] for item in assemblies), len(rows)


def fill_the_order(shape):
    """An order goes from shopping list to handover, and one more part is delivered at the end."""
    items, _ = shape()
    write_job(items)

    # A build of 5 is refused, and is corrected to 3.
    type_keys("P\r" + "b5\r\x7f3\r" + "h2\r" + f"{END}p1\t2\r" + "ur2341q")
    if shape is wide:  # Each part had 1, gained 8 and lost 6.
        expected = {"bike": 1, **{part["name"]: 3 for part in items[3:]}}
        expected[max(part["name"] for part in items[3:])] += 6
    else:
        expected = {"a 0": 1, "bolt": 5}
    check_saved(1, expected)


def take_apart(shape):
    """Finished assemblies come apart, one level at a time. The wide kit gives back SIZE parts."""
    items, _ = shape()
    items[0]["stock"] = 3
    write_job(items)

    type_keys(f"t2\r{DOWN}t1\r{DOWN}t1\r" + "ur2341q")
    if shape is wide:
        expected = {"bike": 1, "box": 3, **{part["name"]: 2 for part in items[3:]}}
    else:
        expected = {"a 0": 1, "a 1": 1, "a 3": 1, "bolt": 4}
    check_saved(3, expected)


def delete_a_part(shape):
    """A part is removed, added under a pasted name and removed. It's deleted only once counted."""
    items, _ = shape()
    write_job(items)

    last = max(item["name"] for item in items)
    for keys, left in (f"{END}da\ufeff{last}\rd2{END}dq", SIZE), (f"2{END}s0\rdq", SIZE - 1):
        type_keys(keys)
        parts = read_job()["items"][3:]
        assert [part["stock"] for part in parts] == [1] * left, len(parts)


def run_timed(scenario, *shapes):
    for shape in shapes:
        started = time.monotonic()
        scenario(shape)
        print(f"{scenario.__name__}, {shape.__name__}: {time.monotonic() - started:.1f} s")


run_timed(edit_and_regroup, wide, deep)
run_timed(leave_all_to_check, wide, deep)
run_timed(fill_the_order, wide, deep)
run_timed(take_apart, wide, deep)
run_timed(delete_a_part, wide)
