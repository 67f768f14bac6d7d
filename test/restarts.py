#!/usr/bin/env python3
"""Starts and stops the built server at the worst moments, which a simulation can't show."""
import contextlib
import os
import socket
import subprocess
import time

ADDRESS = ("127.0.0.1", int(os.environ["PORT"]))
HEADER = "bundle,style,size,panel,side,first_layer,last_layer,shade,pieces,spare"


def write(name, lines):
    with open(f"records/{name}.csv", "w") as file:
        file.write("\n".join(lines) + "\n")


@contextlib.contextmanager
def started():
    command = [os.environ["PROGRAM"], "--listen", "%s:%d" % ADDRESS, "--records", "records"]
    with subprocess.Popen(command, stdout=subprocess.PIPE, text=True) as server:
        try:
            yield server
        finally:
            server.kill()


def send(request):
    station = socket.socket(socket.AF_INET, socket.SOCK_DGRAM)
    station.settimeout(10)
    station.sendto(request.encode(), ADDRESS)
    return station


def a_start_waits_for_a_file_that_changes_during_every_read():
    write("bundles", [HEADER, "1,tee,m,front,,1,20,navy,20,", "2,tee,m,back,,1,20,navy,20,"])
    header = "shade,approved_with,hold"
    write("shades", [header, "0000000,grey,", *["blue,grey,"] * 1_000_000, "navy,,yes"])
    with open("records/shades.csv", "r+b") as file, started() as server:
        until, count = time.monotonic() + 3, 0
        while time.monotonic() < until:
            count += 1
            os.pwrite(file.fileno(), b"%07d" % (count % 10**7), len(header) + 1)
        assert server.stdout.readline().startswith("listening on")
        with send("CHECK #a 1 2") as station:
            assert station.recv(999) == b"STOP #a bundle=2 reason=on_hold spares=none\n"


os.mkdir("records")
a_start_waits_for_a_file_that_changes_during_every_read()
