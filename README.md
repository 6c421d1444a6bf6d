# Conservation chamber log collector

Museums keep fragile artworks in sealed chambers, whose sensors report the humidity as syslog messages. This server receives those messages over TCP, and files each reading on disk under the artwork that it concerns. Over HTTP, a conservator can then list an artwork's readings, enter one by hand, or get a report on whether the artwork stayed within a safe range.

## A first run
Build the server and start it. Sensors connect to the `--syslog` address, and conservators to the `--http` one. The history goes in the `--data` folder, which for this example has to be new or empty.

    stet build
    tmp/main --syslog 127.0.0.1:6601 --http 127.0.0.1:8080 --data data

In another terminal, use bash to send six readings for the artwork `vase`, as its sensor would:

    reading() {
      message="<134>1 2027-01-04T$1:00Z case-4 hygro - - [chamber@32473 artwork=\"vase\" humidity=\"$2\"]"
      printf '%d %s' "${#message}" "$message"
    }
    {
      reading 10:00 50; reading 10:10 55; reading 10:20 58
      reading 10:30 44; reading 10:40 45; reading 11:30 52
    } > /dev/tcp/127.0.0.1/6601

Syslog has no replies, so list the readings to see that they were filed. The answers here are laid out for reading, and your `received_at` times will differ.

    curl 'http://127.0.0.1:8080/readings?artwork=vase'

    {"artwork": "vase", "readings": [
      {"taken_at": "2027-01-04T11:30:00.000Z", "humidity": 52.00, "sensor": "case-4", "received_at": "2027-01-06T09:00:12.345678Z"},
      {"taken_at": "2027-01-04T10:40:00.000Z", "humidity": 45.00, "sensor": "case-4", "received_at": "2027-01-06T09:00:12.345678Z"},
      {"taken_at": "2027-01-04T10:30:00.000Z", "humidity": 44.00, "sensor": "case-4", "received_at": "2027-01-06T09:00:12.345678Z"},
      {"taken_at": "2027-01-04T10:20:00.000Z", "humidity": 58.00, "sensor": "case-4", "received_at": "2027-01-06T09:00:12.345678Z"},
      {"taken_at": "2027-01-04T10:10:00.000Z", "humidity": 55.00, "sensor": "case-4", "received_at": "2027-01-06T09:00:12.345678Z"},
      {"taken_at": "2027-01-04T10:00:00.000Z", "humidity": 50.00, "sensor": "case-4", "received_at": "2027-01-06T09:00:12.345678Z"}
    ]}

Now ask whether the vase stayed between 45% and 55% from 10:00 to 12:00:

    curl 'http://127.0.0.1:8080/report?artwork=vase&from=2027-01-04T10:00:00Z&before=2027-01-04T12:00:00Z&low=45&high=55'

    {
      "artwork": "vase", "from": "2027-01-04T10:00:00.000Z", "before": "2027-01-04T12:00:00.000Z",
      "low": 45.00, "high": 55.00, "hold": 30,
      "verdict": "out_of_range",
      "seconds_in_range": 4800, "seconds_out_of_range": 1200, "seconds_unknown": 1200,
      "lowest": 44.00, "highest": 58.00, "mean": 49.80, "largest_swing": 14.00,
      "spell_count": 1,
      "spells": [{"from": "2027-01-04T10:20:00.000Z", "before": "2027-01-04T10:40:00.000Z",
                  "seconds": 1200, "lowest": 44.00, "highest": 58.00}],
      "gap_count": 1,
      "gaps": [{"from": "2027-01-04T11:10:00.000Z", "before": "2027-01-04T11:30:00.000Z", "seconds": 1200}],
      "days": [{"from": "2027-01-04T10:00:00.000Z",
                "seconds_in_range": 4800, "seconds_out_of_range": 1200, "seconds_unknown": 1200,
                "lowest": 44.00, "highest": 58.00, "mean": 49.80}]
    }

It didn't. The vase was out of range from 10:20 to 10:40. By default a reading counts for 30 minutes at most, so nothing is known from 11:10 to 11:30. Stop the server with Ctrl-C.

## Running it on a network
There's no sign-in or encryption, so keep both ports on a network that you trust. To read the history under a full host name, you may need to start the server with that name in `HOSTS`, as in `HOSTS=collector.museum.example`. Otherwise the answer is 421.

Only one server can use a data folder at a time. The exit code is 2 for a bad or missing option, 3 if the data is in use, 4 if it's damaged, and 1 for any other failure.

## Sending a reading
A sensor sends RFC 5424 messages with RFC 6587 octet counting, so each comes after its length in bytes. It puts the artwork, and the relative humidity in percent, in a `chamber@32473` element. Inside a value, `"`, `\` and `]` each need a backslash before them. This is what goes on the wire:

    98 <134>1 2027-01-06T10:00:00+01:00 case-4 hygro - - [chamber@32473 artwork="1924.7" humidity="48.5"]

Every message needs its length. Line endings between messages are passed over, and the length may take in one LF or CR LF straight after the last `]`. The `logger` command can send one too:

    logger --tcp --octet-count --rfc5424 --server 127.0.0.1 --port 6601 --sd-id chamber@32473 \
      --sd-param 'artwork="1924.7"' --sd-param 'humidity="48.5"' reading

**Give each probe its own host name,** which is `case-4` above. The server tells sensors apart by that name alone, and in a report a reading only counts until the same sensor's next one. So two probes on one host can hide a damp chamber: if one sends 70 and the other sends 50 a second later, the 70 counts for only that second.

Identifiers are compared byte for byte, so two that look the same may be two artworks, each with its own history and no warning. `café` with its accent as one character (U+00E9) isn't `café` with it as two (`e` and U+0301). Spell an artwork the same way in every sensor and request.

A message that's malformed, is over 64 KiB, or lacks a clear artwork, a humidity from 0 to 100 or a timestamp is set aside with a reason, and the connection goes on. You can see those messages at `/set-aside`. A bad length is set aside too, but closes the connection, since there's no telling where the next message begins. An ordinary web request or TLS greeting is a bad length.

If a connection's first message begins with `/`, it's set aside and the connection is closed, so any readings after it are lost. That's how a web request begins if its method is made of digits, and it keeps a web page from filing readings through a visitor's browser.

The reasons are listed in src/reasons.stet, and NOTES.md has the finer rules.

## Entering a reading by hand
While a sensor is dead, you can read the chamber with a handheld hygrometer, and send that as a URL-encoded form:

    curl http://127.0.0.1:8080/readings --data-urlencode 'artwork=1924.7' \
      --data-urlencode 'humidity=48.5' --data-urlencode 'taken_at=2027-01-04T11:10:00Z'

**A reading can't be taken back,** so check it before you send it. A mistyped artwork starts a new history, and a form that's sent twice is filed twice.

| Field | Meaning |
|-|-|
| `artwork` | This is a clear identifier, as in a message, but a backslash is just a backslash. It may be a new artwork. |
| `humidity` | This is a plain decimal from 0 to 100, which is rounded to two places. |
| `taken_at` | This is a timestamp as in a message, with `Z` or an offset. |

All three are needed. Keep `--data-urlencode`, since curl's `-d` would file `A+B` under `A B`. Once the reading is on disk, the answer is 201:

    {"artwork": "1924.7", "taken_at": "2027-01-04T11:10:00.000Z", "humidity": 48.50,
     "sensor": "by hand", "received_at": "2027-01-06T09:00:12.345678Z"}

It's then listed, counted and used in reports like any other, and all the readings taken by hand count as one sensor's.

- A missing, empty, bad, repeated or unknown field gets 400, and is named in `field`. So does any parameter in the URL. Nothing is filed or set aside.
- A body that's labelled as anything but a form or plain text, such as multipart or JSON, gets 400 with no `field`.
- A form that a browser sends gets 403, so that a web page can't file readings.
- If the reading can't be saved, the answer is 500 or above. A failing disk may have kept it even so, and so may a server that never answered. Look in `/readings` before you send it again.

## Seeing the history
There are three listings, which show the artworks, one artwork's readings and the messages that were set aside. Open them in a browser, or fetch them. Each gives JSON, with its times in UTC.

    curl 'http://127.0.0.1:8080/artworks'
    curl 'http://127.0.0.1:8080/readings?artwork=1924.7'
    curl 'http://127.0.0.1:8080/readings?artwork=1924.7&from=2027-01-01T00:00:00Z&before=2027-02-01T00:00:00Z'
    curl 'http://127.0.0.1:8080/set-aside'

A reading's `taken_at` is its own timestamp, and `received_at` is when the server got it. The optional `from` and `before` pick readings by `taken_at`.

Readings and set-aside messages come latest first. A page has up to 100 items, or up to 1,000 with `limit`. If there are more, it has a `next`, which you pass back as `cursor`. It stays good after a restart, after more is filed, and with another `limit` or period. A cursor must be empty or a `next` that the same listing gave, and in `/readings` for the same artwork. Any other gets 400, with `cursor` in `field`.

A parameter that a listing doesn't have gets 400, even if it's empty, and the response names it in `field`.

## Reporting on a safe range
`/report` says whether an artwork stayed within a safe range during a period, such as a loan. It describes the history as it stood at one instant, and changes nothing.

| Parameter | Meaning |
|-|-|
| `artwork` | This is the artwork's identifier. One with no readings isn't an error. |
| `from`, `before` | These give the period, which includes its start and not its end. It's longer than zero, and 366 days at most. Write an offset's `+` as `%2B`. |
| `low`, `high` | These give the safe range, which includes both ends. Each is a plain decimal from 0 to 100, with two places at most. |
| `hold` | This is how long a reading may hold, in whole minutes from 1 to 2,880. It's 30 by default, and is the only optional parameter. |

A missing, bad or unknown parameter gets 400, and is named in `field`. A bad period names `before`, and a reversed range names `high`.

A reading holds from its timestamp until the same sensor's next later one for that artwork, or for `hold` minutes if that's sooner. Readings with no host name count as one sensor's. A moment is *unknown* if no reading holds, *out of range* if any that holds is outside the safe range, and otherwise *in range*. The report uses the readings that hold at some moment of the period, even if they were taken before it.

The example above shows a whole report.

- `verdict` is `out_of_range` if any moment is, else `unknown` if any moment is, else `in_range`.
- The seconds are exact, with any fraction. `lowest` and `highest` are of the readings used.
- `mean` is weighted by time, over the moments that aren't unknown. A moment's humidity is halfway between the lowest and highest that hold then. Only the result is rounded, with a half going up.
- `largest_swing` is the greatest difference between readings used whose timestamps are at most 24 hours apart.
- `spells` are the unbroken stretches out of range, and `gaps` the unknown ones, as when a sensor was dead. Each list has the 100 longest, longest first and earliest first on a tie. The counts take in all of them.
- `days` go in steps of 24 hours from the period's start, so ask from local midnight to get local days. The last may be shorter.
- Where no reading holds at all, `lowest`, `highest`, `mean` and `largest_swing` are left out.

A year of readings by the minute takes about half a second, or two seconds while sensors send as fast as the server can file. Like any request, a report is stopped with an error after 30 seconds, or if it needs over 256 MiB. That takes tens of millions of readings in the period, or millions within a few days.

## When readings can be lost
While the server runs and has room for a sensor's connection, it files every good message on it exactly once. If it's busy, or the disk is full, slow or failing, the sensor waits for as long as that lasts, and the log says why a save failed. A disk read that hangs can hold up the whole server, including its listings and reports.

Syslog has no acknowledgment, so in these cases readings can be lost with nothing set aside:

- **A full server turns new connections away.** Allow it 1 MiB of memory and two open files (`ulimit -Hn`) for each sensor, and a few hundred files besides.
- **Stopping the server** can lose what connected sensors send until they've reconnected, and any backlog that it can't save in about 7 seconds. Under a heavy backlog, stopping can take longer than that, since the saves that have begun are given time to finish. With 5,000 backlogs it took about 18 seconds.
- **A kill** loses the messages that weren't saved yet. SIGHUP ends the server as a kill does, and closing its terminal sends that. Stop it with SIGTERM or Ctrl-C.
- **Damage to the latest data after a kill** can lose readings that were already filed. The server still starts, and only the log hints at it.

## What's proved
A proved statement holds for every input, and `stet prove` checks the proofs. They cover most of the way from a connection's bytes or a form's fields to the stored history, and from there to a report's verdict. The rest is only tested, as the next section says. The proofs take three things on trust:

- Stet's own libraries work, such as the store, the listener and the calendar. That includes the listener handing over a connection that hasn't been read from, and the store finding just the readings between two timestamps.
- Each connection and each form gets an id of its own, which is a random 63-bit number.
- Only this program has written to the data folder.

These are proved of messages, in src/collector.stet, src/streams.stet, src/outcomes.stet and src/readings.stet:
- **Split or packed.** However a connection's bytes are cut into reads, its messages come out the same, in order, with none skipped or repeated. Each is saved before the server waits for the next.
- **Later messages.** A bad or overlong message doesn't hide the ones after it, unless it's the first and begins with `/`. Line endings between messages change nothing, and those inside a message's count stay part of it. No input can crash or hang the parsers.
- **Staying connected.** The code that handles a connection only ends it after a bad length, a first message that begins with `/`, a save that it gave up on, or a failed read from the sensor, such as a timeout. It's only tested that a save is given up only at a shutdown, and that nothing else turns a sensor away or cuts it off while there's room.
- **Web pages.** Nothing is filed from a syslog connection whose first space is followed by `/`. That covers a browser's request, whatever its method, headers and body.
- **From bytes to a reading.** Take a message of up to 64 KiB that follows RFC 5424 and escapes every `"`, `\` and `]` in its values. It may end with one LF or CR LF. It's filed if, and only if, it has a timestamp and one `chamber@32473` element with one clear artwork and one believable humidity. The reading has exactly that artwork and that time, whatever else the message holds.
- **Nothing is made up.** If any other message is filed, its artwork, humidity and timestamp are the ones in its text, leaving backslashes aside.
- **The humidity.** It's believable if, and only if, it's a plain decimal from 0 to 100. It's filed to the nearest hundredth, with a half going up.
- **Reasons.** A message that isn't filed is set aside as it came, or its first 1 KiB if it was too long. If it could be parsed, its reason is a fault that it really has.

These are proved of forms, in src/by_hand.stet and src/main.stet:
- **The reading.** Once a form's three values have been read, they pass if, and only if, they'd be good in a message. All that a form can save is one reading, with that artwork, that time, the rounded humidity and the sensor `by hand`. A form is never set aside.
- **The answer.** A form gets 201 only after its save has succeeded, and 500 or above if that fails. It gets 400 only if no save was tried, so such a form changes nothing.

These are proved of the history, in src/state.stet, src/saving.stet and src/history.stet:
- **Filed or set aside.** Each saved message is either filed, under its artwork and timestamp, or set aside. Nothing else is stored but forms' readings. Trying a save again adds nothing, but a message that a sensor sends twice is filed twice.
- **Never changed.** No save changes or removes a reading or a set-aside message. That's also checked as the server runs.
- **Counts.** An artwork's `reading_count` is the number of its readings.
- **The right history.** A history shows only readings that were filed under the artwork that was asked for, as they were filed.

These are proved of reports, in src/report.stet and src/timeline.stet:
- **Counted once.** A report's three times add up to the length of its period.
- **The verdict.** A report says `in_range` only if one of that artwork's readings holds at every moment, and none that holds is outside the range.
- **The figures.** The verdict is exactly the one that the stored readings give. So are the three times, `lowest` and `highest`, for the period and for each day. Neither the order of arrival nor a repeated message changes them.

## What's only tested
Tests try these on chosen and generated inputs, but no proof covers them.

- **Keeping the data.** A save that succeeds has reached the store, and outlasts a crash or a power failure, as a form that got 201 must. A message's failed save is tried again. The tests also check what survives a full disk or a shutdown. These failures are simulated.
- **Strain.** Every reading is filed once, and no connection is closed, through crowds, backlogs and disk reads that fail, hang or give damaged bytes.
- **Which sensor.** A message's `sensor` is its host name. A report's verdict depends on this, since a reading stops holding at the same sensor's next one.
- **Odd text.** An identifier that isn't ASCII is rightly judged clear or unclear. A lone backslash, as in `C:\new`, is kept, and the other escapes in its message still work. A malformed message is refused, and with the right reason.
- **The rest of a form.** A good form gets 201 and the right JSON, and is filed again if it's sent again. Its fields are decoded, and a missing, repeated or unknown one is refused and named. A form is refused if a browser sent it, or if it has another label.
- **The listings.** They leave nothing out, and have the right order, periods, pages and `received_at`. A URL leads to the right JSON, and an unknown parameter or a bad cursor is refused.
- **The rest of a report.** Its `mean`, `largest_swing`, spells and gaps are right, and order and repeats don't change them. Its parameters are read and its JSON is written as described above, and it describes one instant. The tests in src/report.tests compare whole reports with a slow model.
- **Connections.** Sensors can send at once, and the timeouts close a silent connection. The part of a message that was cut off is kept, and a line ending doesn't count as the start of one. The listener hands over first bytes that look like HTTP, TLS or STUN.

To run the tests, use `stet test --thorough --scripts`. Those in src/scenes/ run the whole server on a simulated network and disk, and one of them sends generated streams that are cut at generated places. These scripts run the built server:

- test/run.py has 50 sensors send at once, tries the largest messages and forms, and reports on a year of readings while more are filed.
- test/strain.py sends crowds of up to 5,000 sensors.
- test/failing_reads.py breaks the server's reads from the disk.
- slow/backlogs.py sends 5,000 backlogs at once. It has to be run by hand, as its first lines say.

The last three need a hard limit of at least 8,000 open files (`ulimit -Hn`). With fewer, test/strain.py and test/failing_reads.py skip themselves, and slow/backlogs.py stops with an error. Without an `strace` that may attach to the server, test/failing_reads.py still passes, but it only tries emptied files and not reads that fail.
