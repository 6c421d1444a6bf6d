# Starts the built server and talks to it, for the scripts. The test runner sets PROGRAM and PORT.
import datetime
import json
import os
import subprocess
import urllib.parse
import urllib.request

SYSLOG_PORT = int(os.environ["PORT"])
HTTP_PORT = SYSLOG_PORT + 1
YEAR_START = datetime.datetime(2028, 1, 1)

opener = urllib.request.build_opener(urllib.request.ProxyHandler({}))


def start():
    addresses = ["--syslog", f"127.0.0.1:{SYSLOG_PORT}", "--http", f"127.0.0.1:{HTTP_PORT}"]
    server = subprocess.Popen([os.environ["PROGRAM"], *addresses], stdout=subprocess.PIPE)
    for _ in range(2):  # Each port has a line.
        assert server.stdout.readline(), "the server didn't start"
    return server


def listing(path, name, **query):
    items, cursor = [], ""
    while cursor is not None:
        parameters = urllib.parse.urlencode({**query, "limit": 1000, "cursor": cursor})
        with opener.open(f"http://127.0.0.1:{HTTP_PORT}{path}?{parameters}") as reply:
            page = json.load(reply)
        items += page[name]
        cursor = page.get("next")
    return items


def framed(message):
    return b"%d %s" % (len(message), message)


# A sensor's message with one reading, after its length. It's padded with spaces to `size`, and
# `offset` says how long after the start of 2028 it was taken, as in `minutes=5`.
def reading_frame(artwork, humidity, host="a", size=0, **offset):
    taken_at = (YEAR_START + datetime.timedelta(**offset)).isoformat()
    escaped = artwork.replace("\\", "\\\\").replace('"', '\\"').replace("]", "\\]")
    element = f'[chamber@32473 artwork="{escaped}" humidity="{humidity}"]'
    return framed(f"<134>1 {taken_at}Z {host} hygro - - {element}".encode().ljust(size))
