#!/usr/bin/env python3
# A reader that stops reading for eight minutes still gets its whole study. A simulation has no real
# network buffers, and it takes the system that long to drop what a closed socket hasn't delivered.
#
# Run it from the project's top, with the built program's path as its argument.
import json
import socket
import subprocess
import sys
import time


def start(port, per_bed):
    client = socket.create_connection(("127.0.0.1", port), timeout=60)
    release = {"type": "release", "call": 1, "seed": 1, "particles_per_bed": per_bed, "credit": 99}
    client.sendall(json.dumps(release).encode() + b"\n")
    return client


def read_study(client):
    lines = []
    for line in client.makefile():
        lines.append(line)
        if json.loads(line)["type"] == "table":
            return lines
    raise EOFError("there was no table")


command = [sys.argv[1], "--listen", "127.0.0.1:0", "--bay", "example/bay.json"]
server = subprocess.Popen(command, stdout=subprocess.PIPE, text=True)
try:
    port = int(server.stdout.readline().rsplit(":", 1)[1])

    # The end of these studies waits in the reader's buffer, in the server's, or in neither.
    sizes = [30, 60, 100, 150, 200, 300, 1000]
    whole = {size: read_study(start(port, size)) for size in sizes}
    manners = ["reads on", "gives credit first", "has half closed"]
    clients = {(size, manner): start(port, size) for size in sizes for manner in manners}
    for size in sizes:
        clients[size, "has half closed"].shutdown(socket.SHUT_WR)

    time.sleep(8 * 60)
    lost = []
    for (size, manner), client in clients.items():
        try:
            for _ in range(2 if manner == "gives credit first" else 0):
                client.sendall(b'{"type":"credit","call":1,"days":1}\n')
                time.sleep(0.1)
            assert read_study(client) == whole[size], (size, manner)
        except (OSError, EOFError, ValueError):
            lost.append((size, manner))

    assert not lost, f"{len(lost)} of {len(clients)} readers lost their study: {lost}"
finally:
    server.terminate()
    server.wait()
