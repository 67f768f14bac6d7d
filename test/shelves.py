#!/usr/bin/env python3
"""Asks the built server for plans, with a million bundles and shelves that are hard to search."""
import itertools
import time

from harness import (
    BUNDLES_HEADER, SHADES_HEADER, ask, await_listening, reply_to, send, started, stop, write,
)

BUNDLES = 1_000_000
CORES = 4
PANELS = 64
SPARES = 500
TIMEOUT = 60  # in seconds, since a search may have to wait for its turn

rows = []
approvals = []


class Coat:
    """A scan of 64 recut bundles, which leave the layers open, and 500 spares of each panel.

    Every bundle has its own shade, and every panel its own shades of spares. The scanned bundles
    clash in four pairs, 0 with 1 up to 6 with 7, so a plan pulls one of each. `match` says which of
    those panels' spares go together, given each one's pair and shade. `spare` gives a spare's last
    layer, or 0 if it's recut, and its pieces.
    """

    def __init__(self, match, spare, shades=10):
        self.first = len(rows)
        style = f"coat-{self.first}"
        scanned = [f"{style}-{panel}" for panel in range(PANELS)]
        rows.extend(f"{style},m,p{panel},,,,{scanned[panel]},20,yes" for panel in range(PANELS))
        for a, b in itertools.combinations(range(PANELS), 2):
            if b >= 8 or a // 2 != b // 2:
                approvals.append(f"{scanned[a]},{scanned[b]}")

        for panel, i in itertools.product(range(PANELS), range(SPARES)):
            shade = i % (shades if panel < 8 else 10)
            last, pieces = spare(panel // 2, shade, i)
            layers = f"1,{last}" if last else ","
            rows.append(f"{style},m,p{panel},,{layers},{scanned[panel]}-{shade},{pieces},yes")
            if i == shade:
                approvals.extend(f"{scanned[panel]}-{shade},{other}" for other in scanned)

        kinds = itertools.product(range(8), range(shades))
        for (p, a), (q, b) in itertools.combinations(kinds, 2):
            if match(p // 2, a, q // 2, b):
                approvals.append(f"{scanned[p]}-{a},{scanned[q]}-{b}")

    def request(self):
        return "REPLACE #t " + " ".join(str(self.first + panel) for panel in range(PANELS))

    def plan(self, *picks):
        """The reply that swaps panels 0, 2, 4 and 6 for these spares from their shelves."""
        swaps = [
            f"{self.first + panel}:{self.first + PANELS + panel * SPARES + pick}"
            for panel, pick in zip([0, 2, 4, 6], picks)
        ]
        return f"SWAP #t swaps={','.join(swaps)} garments=20\n"


def recut(pair, shade, i):
    return 0, 20


def in_49_lays(pair, shade, i):
    return i // 10, 20


def each_in_its_own_lay(pair, shade, i):
    return (i if i >= 10 else 0), 20


def all_match(p, a, q, b):
    return True


def last_two_never_match(p, a, q, b):
    return (p, q) != (2, 3)


def any_three_but_no_four(p, a, q, b):
    return a % 3 != b % 3


def smallest_two_clash(p, a, q, b):
    return (p, a, q, b) != (2, 0, 3, 0)


def smallest_in_shade_0(pair, shade, i):
    return i // 10, 21 if pair >= 2 and shade > 0 else 20


NONE = "SWAP #t swaps=none\n"
TOO_HARD = "ERROR #t reason=too_hard\n"

all_alike = Coat(all_match, in_49_lays)
tempting = Coat(smallest_two_clash, smallest_in_shade_0)
ORDINARY = {
    "every plan ties but for its numbers": (all_alike, all_alike.plan(0, 0, 0, 0)),
    "the last two spares never match": (Coat(last_two_never_match, recut), NONE),
    "any three spares may match, but no four": (Coat(any_three_but_no_four, recut), NONE),
}
WORST = {
    "no match, in 49 lays": (Coat(last_two_never_match, in_49_lays), NONE),
    "no match, in 490 lays": (Coat(last_two_never_match, each_in_its_own_lay), NONE),
    "no four, in 49 lays": (Coat(any_three_but_no_four, in_49_lays), NONE),
    "the smallest spares clash, in 49 lays": (tempting, tempting.plan(0, 0, 0, 1)),
}
far_harder = Coat(any_three_but_no_four, recut, shades=100)


def seconds_for(request, reply):
    start = time.monotonic()
    actual = ask(request, TIMEOUT)
    assert actual == reply, f"{request[:40]} got {actual}"
    return time.monotonic() - start


def a_plan_comes_while_every_turn_is_taken():
    start = time.monotonic()
    waiting = [send(far_harder.request(), TIMEOUT) for _ in range(CORES - 1)]
    seconds = seconds_for(all_alike.request(), all_alike.plan(0, 0, 0, 0))
    print(f"a large plan, beside {len(waiting)} hard requests: {seconds:.3f} s")
    assert {reply_to(station) for station in waiting} == {TOO_HARD}
    print(f"giving up: {time.monotonic() - start:.3f} s")


def others_go_on_during_a_flood():
    """The hard requests that get a turn take all the threads that they may, and the rest wait."""
    waiting = [send(far_harder.request(), TIMEOUT) for _ in range(70)]
    check = f"CHECK #t {all_alike.first} {all_alike.first + 2}"
    go = "GO #t garments=20\n"
    assert seconds_for(check, go) < 1
    first = all_alike.first
    plan = f"SWAP #t swaps={first}:{first + PANELS} garments=20\n"
    assert seconds_for(f"REPLACE #t {first} {first + 1}", plan) < 1

    start = time.monotonic()
    write("shades", [SHADES_HEADER], in_place=True)
    while ask(check, TIMEOUT) == go:
        assert time.monotonic() - start < 30, "the withdrawal waited for the searches"
        time.sleep(0.1)
    print(f"a withdrawal, meanwhile: {time.monotonic() - start:.3f} s")

    # One that gets its turn after the withdrawal has no shades left to choose from.
    assert {reply_to(station) for station in waiting} <= {TOO_HARD, NONE}


def write_records():
    rows.extend(f"tee-{i % 500},m,p{i % 2},,1,20,lot,20," for i in range(len(rows), BUNDLES))
    write("bundles", [BUNDLES_HEADER, *(f"{number},{row}" for number, row in enumerate(rows))])
    write("shades", [SHADES_HEADER, *approvals])


def main():
    write_records()
    with started(CORES) as server:
        await_listening(server)
        for title, (coat, reply) in (ORDINARY | WORST).items():
            seconds = seconds_for(coat.request(), reply)
            print(f"{title}: {seconds:.3f} s")
            # The worst take half a second as shipped, but the build that tests get is slower.
            assert seconds < 1 or title in WORST
        a_plan_comes_while_every_turn_is_taken()
        others_go_on_during_a_flood()
        stop(server)


main()
