#!/usr/bin/env python3
# Checks that sensors wait while the built server can't read its history, and lose nothing.
import contextlib
import pathlib
import shutil
import subprocess
import time

from crowd import Crowd

SENSORS = range(50)


@contextlib.contextmanager
def emptied_files(_):
    contents = {path: path.read_bytes() for path in pathlib.Path("data/store").glob("*.table")}
    assert contents, "the history isn't in files yet"
    for path in contents:
        path.write_bytes(b"")
    yield
    for path, content in contents.items():
        path.write_bytes(content)


@contextlib.contextmanager
def read_errors(server):
    command = f"strace -f -o /dev/null -p {server.pid} -e trace=preadv2 -e inject=preadv2:error=EIO"
    with subprocess.Popen(command.split(), stderr=subprocess.PIPE) as strace:
        print(strace.stderr.readline())  # It has attached, or this machine doesn't let it.
        try:
            yield
        finally:
            strace.terminate()


def send_during(fault):
    with Crowd() as crowd:
        for sensor in SENSORS:
            crowd.connect(sensor)
            crowd.send(sensor, 20_000)
            crowd.close(sensor)
        crowd.check_all_filed()

        crowd.restart()
        for sensor in SENSORS:
            crowd.connect(sensor)
        with fault(crowd.server):
            for _ in range(20):
                for sensor in SENSORS:
                    crowd.send(sensor, 1)
                time.sleep(0.2)
        crowd.check_all_filed()


send_during(emptied_files)
if shutil.which("strace"):
    send_during(read_errors)
