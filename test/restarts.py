#!/usr/bin/env python3
"""Starts and stops the built server at the worst moments, which a simulation can't show."""
import contextlib
import itertools
import os
import signal
import time

from harness import (
    BUNDLES_HEADER, HOLDS_HEADER, SHADES_HEADER, ask, await_listening, path_of, send, started, stop,
    write,
)


def a_start_waits_for_a_file_that_changes_during_every_read():
    rows = ["1,tee,m,front,,1,20,navy,20,", "2,tee,m,back,,1,20,navy,20,"]
    write("bundles", [BUNDLES_HEADER, *rows])
    write("shades", [HOLDS_HEADER, "0000000,grey,", *["blue,grey,"] * 1_000_000, "navy,,yes"])
    with open(path_of("shades"), "r+b") as file, started(cores=4) as server:
        until, count = time.monotonic() + 3, 0
        while time.monotonic() < until:
            count += 1
            os.pwrite(file.fileno(), b"%07d" % (count % 10**7), len(HOLDS_HEADER) + 1)
        await_listening(server)
        assert ask("CHECK #a 1 2") == "STOP #a bundle=2 reason=on_hold spares=none\n"


def write_a_hard_shelf():
    """Any three of the four empty bundles have spares that match, but not all four."""
    spares = list(itertools.product(range(1, 5), range(300)))
    scan = [f"{p},tee,m,p{p},,1,20,A,{20 if p == 5 else 0}," for p in range(1, 6)]
    shelf = [f"{1000 * p + i},tee,m,p{p},,,,K{p}-{i},20,yes" for p, i in spares]
    write("bundles", [BUNDLES_HEADER, *scan, *shelf])
    pairs = [
        f"K{p}-{i},K{q}-{j}"
        for (p, i), (q, j) in itertools.combinations(spares, 2)
        if p != q and i % 3 != j % 3
    ]
    write("shades", [SHADES_HEADER, *(f"A,K{p}-{i}" for p, i in spares), *pairs])


def a_shutdown_answers_each_search_once(count, cores, stop_signal):
    """The first few are in their full searches, and the rest in a short try or waiting for one."""
    with started(cores) as server:
        await_listening(server)
        stations = [send(f"REPLACE #t{at} 1 2 3 4 5") for at in range(count)]

        # Datagrams are taken in order, so this reply shows that the searches are under way.
        assert ask("CHECK #a 5") == "ERROR #a reason=too_few_bundles\n"
        time.sleep(0.3)
        stop(server, by=stop_signal)

        for at, station in enumerate(stations):
            station.setblocking(False)
            replies = []
            with station, contextlib.suppress(BlockingIOError):
                while True:
                    replies.append(station.recv(999).decode())
            assert replies == [f"ERROR #t{at} reason=too_hard\n"], f"#t{at} got {replies}"


a_start_waits_for_a_file_that_changes_during_every_read()
write_a_hard_shelf()
a_shutdown_answers_each_search_once(1, 4, signal.SIGTERM)
a_shutdown_answers_each_search_once(10, 4, signal.SIGTERM)
a_shutdown_answers_each_search_once(40, 1, signal.SIGINT)
