# Many sensors on real sockets, for the scripts that put the built server under strain.
import collections
import functools
import os
import resource
import select
import shutil
import socket
import sys
import time

from harness import SYSLOG_PORT, listing, reading_frame, start

OPEN_FILES = 8000  # This is room for 5,000 connections.


# A sensor that's turned away for lack of room would fail a test, though the server is right.
def make_room():
    most = resource.getrlimit(resource.RLIMIT_NOFILE)[1]
    if most < OPEN_FILES:
        with open(os.environ["SKIP_FILE"], "w") as reason:
            reason.write(f"it needs {OPEN_FILES} open files, and may have {most}")
        sys.exit(0)
    resource.setrlimit(resource.RLIMIT_NOFILE, (most, most))
    os.environ["STET_MEMORY"] = "8G"  # The server sizes its room by this, and uses far less.


@functools.cache
def minutes(first, count):
    return b"".join(reading_frame("#####", 50, minutes=n) for n in range(first, first + count))


# Starts a server with no data. Each sensor has its own artwork, with readings a minute apart.
class Crowd:
    def __enter__(self):
        make_room()
        self.server = start()
        self.sent = collections.Counter()
        self.sockets = {}
        return self

    def __exit__(self, *_):
        self.server.kill()
        self.server.wait()
        shutil.rmtree("data")
        for connection in self.sockets.values():
            connection.close()

    def restart(self):
        self.server.terminate()
        assert self.server.wait(30) == 0, "the server didn't stop cleanly"
        self.server = start()

    def connect(self, sensor):
        self.sockets[sensor] = socket.create_connection(("127.0.0.1", SYSLOG_PORT), timeout=600)

    def send(self, sensor, count):
        artwork = f"{sensor:05}"
        stream = minutes(self.sent[artwork], count).replace(b"#####", artwork.encode())
        self.sockets[sensor].sendall(stream)
        self.sent[artwork] += count

    def close(self, sensor):
        self.sockets.pop(sensor).close()

    # Waits for as long as more is being filed.
    def check_all_filed(self):
        filed, last_change = {}, time.monotonic()
        while filed != self.sent and time.monotonic() - last_change < 60:
            time.sleep(0.5)
            now = {row["artwork"]: row["reading_count"] for row in listing("/artworks", "artworks")}
            if now != filed:
                filed, last_change = now, time.monotonic()

        assert filed == self.sent, f"{sum(filed.values())} of {self.sent.total()} were filed"
        assert listing("/set-aside", "messages") == []

        ended = select.poll()
        for connection in self.sockets.values():
            ended.register(connection, select.POLLIN)
        assert not ended.poll(0), "the server closed a connection"
