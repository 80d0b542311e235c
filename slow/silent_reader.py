#!/usr/bin/env python3
# A study that streams for over a minute isn't cut off because its reader has nothing to say. A
# simulation can't show this, since work takes no time there.
#
# Run it from the project's top, with the built program's path as its argument.
import json
import socket
import subprocess
import sys
import time

command = [sys.argv[1], "--listen", "127.0.0.1:0", "--bay", "example/bay.json"]
server = subprocess.Popen(command, stdout=subprocess.PIPE, text=True)
try:
    port = int(server.stdout.readline().rsplit(":", 1)[1])
    client = socket.create_connection(("127.0.0.1", port), timeout=60)
    release = {"type": "release", "call": 1, "seed": 1, "particles_per_bed": 33333, "credit": 99}
    client.sendall(json.dumps(release).encode() + b"\n")
    for line in client.makefile():
        message = json.loads(line)
        if message["type"] in ("table", "goodbye"):
            break
        if message["type"] == "day":
            time.sleep(3)  # With 29 days, this makes it last on a machine of any speed.

    assert message["type"] == "table", message
    assert sum(message["counts"].values()) == 99999, message
finally:
    server.terminate()
    server.wait()
