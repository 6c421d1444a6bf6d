# Starts the built server and talks to it, for the scripts. The test runner sets PROGRAM and PORT.
import datetime
import json
import os
import subprocess
import urllib.parse
import urllib.request

SYSLOG_PORT = int(os.environ["PORT"])
HTTP_PORT = SYSLOG_PORT + 1
YEAR_START = datetime.datetime(2028, 1, 1)

opener = urllib.request.build_opener(urllib.request.ProxyHandler({}))


def start():
    addresses = ["--syslog", f"127.0.0.1:{SYSLOG_PORT}", "--http", f"127.0.0.1:{HTTP_PORT}"]
    server = subprocess.Popen([os.environ["PROGRAM"], *addresses], stdout=subprocess.PIPE)
    for _ in range(2):  # Each port has a line.
        assert server.stdout.readline(), "the server didn't start"
    return server


def listing(path, name, **query):
    items, cursor = [], ""
    while cursor is not None:
        parameters = urllib.parse.urlencode({**query, "limit": 1000, "cursor": cursor})
        with opener.open(f"http://127.0.0.1:{HTTP_PORT}{path}?{parameters}") as reply:
            page = json.load(reply)
        items += page[name]
        cursor = page.get("next")
    return items


def framed(message):
    return b"%d %s" % (len(message), message)


def reading(artwork, sensor, humidity, **offset):
    taken_at = (YEAR_START + datetime.timedelta(**offset)).isoformat()
    element = f'[chamber@32473 artwork="{artwork}" humidity="{humidity}"]'
    return framed(f"<134>1 {taken_at}Z {sensor} hygro - - {element}".encode())
