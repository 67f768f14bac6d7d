#!/usr/bin/env python3
"""Runs the built server on real sockets, with a large factory's records and the largest requests."""
import signal
import time
from concurrent.futures import ThreadPoolExecutor

from harness import (
    BUNDLES_HEADER, HOLDS_HEADER, SHADES_HEADER, ask, await_listening, started, stop, write,
)

SHIRTS = 50_000
SPARES = 50_000
STATIONS = 50
SHIRT = [("front", ""), ("back", ""), ("sleeve", "left"), ("sleeve", "right")]
TIMEOUT = 20  # in seconds
TAG = "#" + "t" * 32

# The largest scan has 64 bundles with 18 digits each, and no two of the same shade.
COAT = [10**17 + i for i in range(64)]
EMPTY = 2 * 10**17
FIRST_SPARE = 3 * 10**17


def bundle_rows():
    yield BUNDLES_HEADER
    for shirt in range(SHIRTS):
        for slot, (panel, side) in enumerate(SHIRT):
            yield f"{4 * shirt + slot},tee-{shirt % 500},m,{panel},{side},1,20,lot-{shirt},20,"
    for i, number in enumerate(COAT):
        yield f"{number},coat,m,panel-{i},,1,20,dye-{i},20,"
    yield f"{EMPTY},coat,m,panel-0,,1,20,dye-0,0,"
    # Every spare fits the same place, so a search has to compare each with the whole coat.
    for i in range(SPARES):
        yield f"{FIRST_SPARE + i},coat,m,panel-0,,,,dye-0,20,yes"


def shade_rows():
    yield SHADES_HEADER
    yield from (f"dye-{a},dye-{b}" for a in range(64) for b in range(a))


def expect(request, reply):
    actual = ask(request, TIMEOUT)
    assert actual == reply + "\n", f"{request[:80]} got {actual}"


def timed(title, work):
    start = time.monotonic()
    work()
    print(f"{title}: {time.monotonic() - start:.3f} s")


def largest_requests():
    rest = " ".join(map(str, COAT[1:]))
    listed = ",".join(str(FIRST_SPARE + i) for i in range(20))
    spares = f"spares={listed} more={SPARES - 20}"
    expect(f"CHECK {TAG} {COAT[0]} {rest}", f"GO {TAG} garments=20")
    expect(f"CHECK {TAG} {EMPTY} {rest}", f"STOP {TAG} bundle={EMPTY} reason=empty {spares}")
    expect(f"SPOILED {TAG} x20 {COAT[0]} {rest}", f"SPARES {TAG} bundle={COAT[0]} {spares}")
    expect("CHECK #big".ljust(65_505, " ") + " 1", "ERROR #big reason=too_few_bundles")
    expect("CHECK #big" + " 1" * 32_748, "ERROR #big reason=too_many_bundles")


def sew(station):
    for shirt in range(station, 5_000, STATIONS):
        numbers = " ".join(str(4 * shirt + slot) for slot in range(4))
        expect(f"CHECK #{shirt} {numbers}", f"GO #{shirt} garments=20")


def whole_line():
    with ThreadPoolExecutor(STATIONS) as pool:
        list(pool.map(sew, range(STATIONS)))


STOP = "STOP #r bundle=2001 reason=shade with=0 spares=none\n"
GO = "GO #r garments=20\n"


def await_change(before, after, request="CHECK #r 0 2001"):
    deadline = time.monotonic() + 40
    while (reply := ask(request, TIMEOUT)) == before:
        assert time.monotonic() < deadline, "the change was never used"
    assert reply == after, reply


def reload_while_asked(server):
    assert ask("CHECK #r 0 2001", TIMEOUT) == STOP
    write("shades", [*shade_rows(), "lot-0,lot-500"])
    server.send_signal(signal.SIGHUP)
    await_change(STOP, GO)


def withdraw_while_broken():
    header, *rows = bundle_rows()
    write("bundles", [header, "a bad row", *rows])
    write("shades", shade_rows())
    await_change(GO, STOP)
    largest_requests()


def garble_the_first_row():
    header, first, *rows = bundle_rows()
    write("bundles", [",,,", header, '"' + first, *rows], ending="")
    await_change(GO, "STOP #r bundle=0 reason=unknown spares=none\n", "CHECK #r 0 1")
    largest_requests()


def hold_while_broken():
    """Every shirt's shade goes on hold, and so does the one that the coat's spares have."""
    _, *pairs = shade_rows()
    held = [*(f"lot-{shirt}" for shirt in range(SHIRTS)), "dye-0"]
    rows = [HOLDS_HEADER, *(f"{pair}," for pair in pairs), *(f"{name},,yes" for name in held)]
    write("shades", rows, ending="")
    await_change(GO, "STOP #r bundle=5 reason=on_hold spares=none\n", "CHECK #r 4 5")

    rest = " ".join(map(str, COAT[1:]))
    stopped = f"STOP {TAG} bundle={COAT[0]} reason=on_hold spares=none"
    expect(f"CHECK {TAG} {COAT[0]} {rest}", stopped)
    expect(f"SPOILED {TAG} x20 {COAT[0]} {rest}", stopped)
    expect(f"REPLACE {TAG} {COAT[0]} {rest}", f"SWAP {TAG} swaps=none")
    expect(f"CHECK {TAG} {rest}", f"GO {TAG} garments=20")


def slips_while_broken():
    """Each row opens a quote that the next one doesn't close, and the last holds a coat's shade."""
    slips = [f'grey-{i},,y,"bled' for i in range(200_000)]
    write("shades", [HOLDS_HEADER, *slips, "dye-2,-,yes"])
    stopped = f"STOP #r bundle={COAT[2]} reason=on_hold spares=none\n"
    await_change(GO, stopped, f"CHECK #r {COAT[1]} {COAT[2]}")


def main():
    write("bundles", bundle_rows())
    write("shades", shade_rows())
    with started() as server:
        await_listening(server)
        timed("the largest requests", largest_requests)
        timed("5,000 scans from 50 stations", whole_line)
        timed("a reload", lambda: reload_while_asked(server))
        timed("a withdrawal while bundles.csv is broken", withdraw_while_broken)
        timed("a quote that's left open in the first row", garble_the_first_row)
        timed("50,000 holds while both files are broken", hold_while_broken)
        timed("200,000 holds with slips in them", slips_while_broken)
        stop(server)


main()
