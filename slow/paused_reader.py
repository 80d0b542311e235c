#!/usr/bin/env python3
# A reader that stops reading for eight minutes, while the server fills, still gets its whole study.
# A simulation has no real network buffers, and it takes the system that long to drop what a closed
# socket hasn't delivered.
#
# Run it from the project's top, with the built program's path as its argument.
import json
import socket
import subprocess
import sys
import time

one_more_day = b'{"type":"credit","call":1,"days":1}\n'


def start(port, per_bed, credit=99):
    client = socket.create_connection(("127.0.0.1", port), timeout=60)
    release = {"type": "release", "call": 1, "seed": 1, "particles_per_bed": per_bed}
    client.sendall(json.dumps({**release, "credit": credit}).encode() + b"\n")
    return client


def read_study(client, gives_credit=False):
    lines = []
    for line in client.makefile():
        lines.append(line)
        kind = json.loads(line)["type"]
        if kind == "table":
            return lines
        if kind == "day" and gives_credit:
            client.sendall(one_more_day)
            time.sleep(0.01)
    raise EOFError("there was no table")


# Returns the connections that got a place, which stay open.
def fill(port):
    placed, turned_away = [], 0
    for _ in range(10_000):
        client = start(port, 1, credit=0)
        if "the server is full" not in client.makefile().readline():
            placed.append(client)
        elif (turned_away := turned_away + 1) == 40:
            return placed
    raise RuntimeError("the server didn't fill")


def is_whole(client, manner, whole):
    try:
        for _ in range(2 if manner == "gives credit first" else 0):
            client.sendall(one_more_day)
            time.sleep(0.1)
        return read_study(client, manner == "gives credit daily") == whole
    except (OSError, EOFError, ValueError):
        return False


command = [sys.argv[1], "--listen", "127.0.0.1:0", "--bay", "example/bay.json"]
server = subprocess.Popen(command, stdout=subprocess.PIPE, text=True)
try:
    port = int(server.stdout.readline().rsplit(":", 1)[1])

    # The end of these studies waits in the reader's buffer, in the server's, or in neither.
    sizes = [1, 30, 60, 100, 150, 200, 300, 1000]
    whole = {size: read_study(start(port, size)) for size in sizes}
    pauses = {
        "gives credit daily": 100,
        "reads on": 480,
        "gives credit first": 480,
        "has half closed": 480,
    }
    clients = {(size, manner): start(port, size) for manner in pauses for size in sizes}
    for size in sizes:
        clients[size, "has half closed"].shutdown(socket.SHUT_WR)

    began = time.monotonic()
    time.sleep(80)
    newcomers = fill(port)

    lost = []
    for (size, manner), client in clients.items():
        time.sleep(max(began + pauses[manner] - time.monotonic(), 0))
        if not is_whole(client, manner, whole[size]):
            lost.append((size, manner))

    assert not lost, f"{len(lost)} of {len(clients)} readers lost their study: {lost}"
finally:
    server.terminate()
    server.wait()
