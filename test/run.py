#!/usr/bin/env python3
# Checks the built server on real sockets and a real disk, with many sensors, the largest
# messages and forms, and the longest report.
import json
import random
import shutil
import socket
import subprocess
import time
import urllib.error
import urllib.request
from concurrent.futures import ThreadPoolExecutor

from harness import HTTP_PORT, SYSLOG_PORT, framed, listing, opener, reading_frame, start

SENSORS = 50
READINGS_EACH = 1000


def humidities(artwork):
    readings = listing("/readings", "readings", artwork=artwork)
    return [reading["humidity"] for reading in reversed(readings)]


# Sends the stream in pieces of random sizes. The server closes its side once it has saved it all.
def send(stream, largest_piece=1 << 20):
    sizes = random.Random(len(stream))
    with socket.create_connection(("127.0.0.1", SYSLOG_PORT), timeout=120) as sensor:
        sensor.setsockopt(socket.IPPROTO_TCP, socket.TCP_NODELAY, 1)
        at = 0
        while at < len(stream):
            size = sizes.randint(1, largest_piece)
            sensor.sendall(stream[at : at + size])
            at += size
        sensor.shutdown(socket.SHUT_WR)
        assert sensor.recv(1) == b""


def artwork_of(sensor):
    return f'Étude "{sensor}"] \\'


def send_many():
    def run_sensor(sensor):
        artwork = artwork_of(sensor)
        frames = [reading_frame(artwork, n / 10, microseconds=n) for n in range(READINGS_EACH)]
        send(framed(b"junk") + b"".join(frames), largest_piece=5 + sensor**3)

    with ThreadPoolExecutor(SENSORS) as pool:
        list(pool.map(run_sensor, range(SENSORS)))


def send_extremes():
    longest_header = b"<134>1 2027-01-06T10:00:00Z " + b"h" * 255 + b" - - - "
    send(
        framed(longest_header + b"[a]" * 21_000) * 20
        + framed(b"\0" * 65_536) * 200
        + reading_frame("large", 1, microseconds=1, size=65_536)
        + reading_frame("large", 2, microseconds=2, size=65_537)
        + reading_frame("large", 3, microseconds=3, size=50_000_000)
        + framed(b"x") * 10_000
        + b"\r\n" * 25_000_000
        + reading_frame("large", 4, microseconds=4)
    )


def check_history():
    for sensor in range(SENSORS):
        assert humidities(artwork_of(sensor)) == [n / 10 for n in range(READINGS_EACH)], sensor
    assert humidities("large") == [1, 4]

    reasons = [message["reason"] for message in listing("/set-aside", "messages")]
    counts = {reason: reasons.count(reason) for reason in set(reasons)}
    assert counts == {"bad_header": SENSORS + 10_200, "no_artwork": 20, "too_long": 2}, counts


# The server has to close the connection by itself, since this never does.
def send_refused(stream):
    with socket.create_connection(("127.0.0.1", SYSLOG_PORT), timeout=120) as browser:
        browser.sendall(stream)
        assert browser.recv(1) == b""


def check_first_bytes():
    send_refused(b"GET / HTTP/1.1\r\n\r\n" + reading_frame("web", 1))
    send_refused(framed(b"/ HTTP/1.1\r\n") + reading_frame("web", 2))
    send_refused(framed(b"/".ljust(70_000, b"a")) + reading_frame("web", 3))
    send(framed(b"x HTTP/1.1\r\n") + reading_frame("web", 4), largest_piece=1)
    send(framed(b"x HTTP/1.1\r\n") + reading_frame("web", 5, microseconds=1))
    assert humidities("web") == [4, 5]

    reasons = [message["reason"] for message in listing("/set-aside", "messages")[:5]]
    assert reasons[::-1] == ["bad_length", "bad_header", "too_long", "bad_header", "bad_header"]


# util-linux's logger is a sender that somebody else wrote.
def check_logger():
    if not shutil.which("logger"):
        return
    if b"--octet-count" not in subprocess.run(["logger", "--help"], capture_output=True).stdout:
        return

    command = f"logger --tcp --octet-count --rfc5424 --server 127.0.0.1 --port {SYSLOG_PORT}"
    values = ["--sd-param", r'artwork="icon [verso\]"', "--sd-param", 'humidity="48.5"']
    subprocess.run([*command.split(), "--sd-id", "chamber@32473", *values, "hello"], check=True)
    deadline = time.monotonic() + 30
    while humidities("icon [verso]") != [48.5]:
        assert time.monotonic() < deadline, "logger's reading wasn't filed"
        time.sleep(0.05)


YEAR_MINUTES = 366 * 24 * 60


def year_report(artwork, hold):
    period = "from=2028-01-01T00:00:00Z&before=2029-01-01T00:00:00Z"
    query = f"artwork={artwork}&{period}&low=45&high=55&hold={hold}"
    with opener.open(f"http://127.0.0.1:{HTTP_PORT}/report?{query}") as reply:
        return json.load(reply)


# Every other minute is out of range.
def check_year():
    send(b"".join(reading_frame("loan", 50 + n % 2 * 10, minutes=n) for n in range(YEAR_MINUTES)))
    for hold in [1, 2880]:
        year = year_report("loan", hold)
        assert year["seconds_in_range"] == year["seconds_out_of_range"] == YEAR_MINUTES * 30
        assert (year["mean"], year["largest_swing"], year["gap_count"]) == (55, 10, 0)
        assert (year["spell_count"], len(year["spells"])) == (YEAR_MINUTES // 2, 100)
        assert [day["mean"] for day in year["days"]] == [55] * 366


# While reports run, a sensor keeps sending a new highest humidity, for the year's first day and
# then for its last. A report that mixed two instants would find the last day ahead of the first.
def check_one_instant():
    seen = set()

    def ask_several():
        for _ in range(3):
            days = year_report("loan", 30)["days"]
            first, last = (round(days[n]["highest"] * 100) for n in [0, 365])
            assert first - last in [0, 1], (first, last)
            seen.add(first)

    with ThreadPoolExecutor(2) as pool:
        askers = [pool.submit(ask_several) for _ in range(2)]
        for hundredths in range(6001, 10_001):
            if all(asker.done() for asker in askers):
                break
            frames = [reading_frame("loan", hundredths / 100, host="b", days=n) for n in [0, 365]]
            send(b"".join(frames))
        for asker in askers:
            asker.result()
    assert len(seen) > 1, "nothing was filed while the reports ran"


FORM = "artwork=vase&humidity=48.5&taken_at=2027-01-04T11:10:00Z"
LARGEST_BODY = 2_000_000


# Returns the status and the JSON.
def enter(form, **headers):
    url = f"http://127.0.0.1:{HTTP_PORT}/readings"
    request = urllib.request.Request(url, form.encode(), headers)
    try:
        with opener.open(request) as reply:
            return reply.status, json.load(reply)
    except urllib.error.HTTPError as refusal:
        return refusal.code, json.load(refusal)


def enter_many():
    with ThreadPoolExecutor(21) as pool:
        sensor = pool.submit(send, reading_frame("vase", 50) * 1000, largest_piece=200)
        assert [status for status, _ in pool.map(enter, [FORM] * 20)] == [201] * 20
        sensor.result()


def enter_extremes():
    for form, field in [
        ("a&" * (LARGEST_BODY // 2), "a"),
        ("artwork&" * (LARGEST_BODY // 8), "artwork"),
        (FORM.replace("vase", "v" * (LARGEST_BODY - len(FORM) + 4)), "artwork"),
    ]:
        status, refusal = enter(form)
        assert (status, refusal["field"]) == (400, field), (status, field)

    status, refusal = enter("a" * LARGEST_BODY, **{"content-type": "multipart/form-data"})
    assert status == 400 and "field" not in refusal, status

    assert enter(FORM, origin=f"http://127.0.0.1:{HTTP_PORT}")[0] == 403
    assert enter(FORM.replace("48.5", "48." + "5" * (LARGEST_BODY - len(FORM) + 1)))[0] == 201


def check_entered():
    assert sorted(humidities("vase")) == [48.5] * 20 + [48.56] + [50] * 1000


server = start()
try:
    send_many()
    send_extremes()
    enter_many()
    enter_extremes()

    server.kill()
    server.wait()
    server = start()
    check_history()
    check_entered()
    check_first_bytes()
    check_logger()
    check_year()
    check_one_instant()

    server.terminate()
    assert server.wait(30) == 0, "the server didn't stop cleanly"
finally:
    server.kill()
