"""How the scripts in this folder write records, start the built server and send it requests."""
import contextlib
import os
import signal
import socket
import subprocess

ADDRESS = ("127.0.0.1", int(os.environ["PORT"]))
BUNDLES_HEADER = "bundle,style,size,panel,side,first_layer,last_layer,shade,pieces,spare"
SHADES_HEADER = "shade,approved_with"
HOLDS_HEADER = "shade,approved_with,hold"


def path_of(name):
    """A file's name is "bundles" or "shades"."""
    return f"records/{name}.csv"


def write(name, lines, ending="\n", in_place=False):
    """Unless it's in place, this writes a new file and renames it over the old."""
    os.makedirs("records", exist_ok=True)
    with open(path_of(name) if in_place else "next.tmp", "w") as file:
        file.write("\n".join(lines) + ending)
    if not in_place:
        os.rename("next.tmp", path_of(name))


@contextlib.contextmanager
def started(cores=None):
    """Starts the server without waiting for it, and kills it at the end if it's still running."""
    command = [os.environ["PROGRAM"], "--listen", "%s:%d" % ADDRESS, "--records", "records"]
    env = os.environ | ({"STET_CORES": str(cores)} if cores else {})
    with subprocess.Popen(command, stdout=subprocess.PIPE, text=True, env=env) as server:
        try:
            yield server
        finally:
            server.kill()


def await_listening(server):
    assert server.stdout.readline().startswith("listening on")


def stop(server, by=signal.SIGTERM):
    server.send_signal(by)
    assert server.wait(10) == 0


def send(request, timeout=10):
    """Sends the request from a new station, and returns that station's socket."""
    station = socket.socket(socket.AF_INET, socket.SOCK_DGRAM)
    station.settimeout(timeout)
    station.sendto(request.encode(), ADDRESS)
    return station


def reply_to(station):
    with station:
        return station.recv(65535).decode()


def ask(request, timeout=10):
    return reply_to(send(request, timeout))
