# Conservation chamber log collector

A TCP syslog server that files the humidity readings from conservation chambers under the artworks that they concern. It reads RFC 5424 messages with RFC 6587 octet counting, keeps the history on disk, and shows it over HTTP, where a reading can also be entered by hand.

    stet build
    tmp/main --syslog 127.0.0.1:6601 --http 127.0.0.1:8080 --data data

There's no sign-in or encryption, so keep both ports on a network that you trust. To read the history under a full host name, you may need to start the server with that name in `HOSTS`, as in `HOSTS=collector.museum.example`. Otherwise the answer is 421.

## When readings can be lost
While the server runs and has room for a sensor's connection, it files every good message on it exactly once. If it's busy, or the disk is full, slow or failing, the sensor waits for as long as that lasts, and the log says why a save failed. But syslog has no acknowledgment, so in these cases readings can be lost with nothing set aside:

- **No room.** A full server turns new connections away. Allow it 1 MiB of memory and two open files (`ulimit -Hn`) for each sensor, and a few hundred files besides.
- **Stopping the server** can lose what connected sensors send until they've reconnected, and any backlog that it can't save in about 7 seconds.
- **A kill** loses the messages that weren't saved yet. SIGHUP ends the server as a kill does, and closing its terminal sends that. Stop it with SIGTERM or Ctrl-C.
- **Damage to the latest data after a kill** can lose readings that were already filed. The server still starts, and only the log hints at it.

## Sending a reading
A sensor puts the artwork, and the relative humidity in percent, in a `chamber@32473` element. Inside a value, `"`, `\` and `]` each need a backslash before them. This is what goes on the wire:

    98 <134>1 2027-01-06T10:00:00+01:00 case-4 hygro - - [chamber@32473 artwork="1924.7" humidity="48.5"]

Every message needs its length. Line endings between messages are passed over, and the length may take in one LF or CR LF straight after the last `]`. To send one by hand:

    logger --tcp --octet-count --rfc5424 --server 127.0.0.1 --port 6601 --sd-id chamber@32473 \
      --sd-param 'artwork="1924.7"' --sd-param 'humidity="48.5"' reading

Identifiers are compared byte for byte, so two that look the same may be two artworks, each with its own history and no warning. `café` with its accent as one character (U+00E9) isn't `café` with it as two (`e` and U+0301). Spell an artwork the same way in every sensor and request.

A message that's malformed, is over 64 KiB, or lacks a clear artwork, a humidity from 0 to 100 or a timestamp is set aside with a reason, and the connection goes on. A bad length is set aside too, but closes the connection, since there's no telling where the next message begins. An ordinary web request or TLS greeting is a bad length.

If a connection's first message begins with `/`, it's set aside and the connection is closed, so any readings after it are lost. That's how a web request begins if its method is made of digits, and it keeps a web page from filing readings through a visitor's browser.

src/reasons.stet lists the reasons, and NOTES.md has the finer rules.

## Entering a reading by hand
While a sensor is dead, you can read the chamber with a handheld hygrometer, and send that as a URL-encoded form:

    curl http://127.0.0.1:8080/readings --data-urlencode 'artwork=1924.7' \
      --data-urlencode 'humidity=48.5' --data-urlencode 'taken_at=2027-01-04T11:10:00Z'

**A reading can't be taken back,** so check it before you send it. A mistyped artwork starts a new history, and a form that's sent twice is filed twice.

| Field | Meaning |
|-|-|
| `artwork` | A clear identifier, as in a message, but a backslash is just a backslash. It may be a new artwork. |
| `humidity` | A plain decimal from 0 to 100, which is rounded to two places. |
| `taken_at` | A timestamp as in a message, with `Z` or an offset. |

All three are needed. Keep `--data-urlencode`, since curl's `-d` would file `A+B` under `A B`. Once the reading is on disk, the answer is 201:

    {"artwork": "1924.7", "taken_at": "2027-01-04T11:10:00.000Z", "humidity": 48.50,
     "sensor": "by hand", "received_at": "2027-01-06T09:00:12.345678Z"}

It's then listed, counted and used in reports like any other, and all the readings taken by hand count as one sensor's.

- A missing, empty, bad, repeated or unknown field gets 400, and is named in `field`. So does any parameter in the URL. Nothing is filed or set aside.
- A body that's labelled as anything but a form, such as multipart or JSON, gets 400 with no `field`.
- A form that a browser sends gets 403, so that a web page can't file readings.
- If the reading can't be saved, the answer is 500 or above. A failing disk may have kept it even so, and so may a server that never answered. Look in `/readings` before you send it again.

## Seeing the history
Open these in a browser, or fetch them. Each gives JSON.

    curl 'http://127.0.0.1:8080/artworks'
    curl 'http://127.0.0.1:8080/readings?artwork=1924.7'
    curl 'http://127.0.0.1:8080/readings?artwork=1924.7&from=2027-01-01T00:00:00Z&before=2027-02-01T00:00:00Z'
    curl 'http://127.0.0.1:8080/set-aside'

Readings and set-aside messages come latest first. A page has up to 100 items, or up to 1,000 with `limit`. If there are more, it has a `next`, which you pass back as `cursor`. It stays good after a restart, after more is filed, and with another `limit` or period. A cursor must be empty or a `next` that the same listing gave, and in `/readings` for the same artwork. Any other gets 400, with `cursor` in `field`.

A parameter that a listing doesn't have gets 400, even if it's empty, and the response names it in `field`.

## Reporting on a safe range
`/report` says whether an artwork stayed within a safe range during a period, such as a loan. It describes the history as it stood at one instant, and changes nothing.

| Parameter | Meaning |
|-|-|
| `artwork` | As for `/readings`. One with no readings isn't an error. |
| `from`, `before` | The period, which includes only its start. It's longer than zero, and 366 days at most. Write an offset's `+` as `%2B`. |
| `low`, `high` | The safe range, which includes both. Each is a plain decimal from 0 to 100, with two places at most. |
| `hold` | How long a reading may hold, in whole minutes from 1 to 2,880. It's 30 by default, and the only optional one. |

A missing, bad or unknown parameter gets 400, and is named in `field`. A bad period names `before`, and a reversed range names `high`.

A reading holds from its timestamp until the same sensor's next later one for that artwork, or for `hold` minutes if that's sooner. Readings with no sensor count as one sensor's. A moment is *unknown* if no reading holds, *out of range* if any that holds is outside the safe range, and otherwise *in range*. The report uses the readings that hold at some moment of the period, even if they were taken before it.

Say that a sensor sent 50 at 10:00, 55 at 10:10, 58 at 10:20, 44 at 10:30, 45 at 10:40 and 52 at 11:30:

    curl 'http://127.0.0.1:8080/report?artwork=vase&from=2027-01-04T10:00:00Z&before=2027-01-04T12:00:00Z&low=45&high=55'

    {
      "artwork": "vase", "from": "2027-01-04T10:00:00.000Z", "before": "2027-01-04T12:00:00.000Z",
      "low": 45.00, "high": 55.00, "hold": 30,
      "verdict": "out_of_range",
      "seconds_in_range": 4800, "seconds_out_of_range": 1200, "seconds_unknown": 1200,
      "lowest": 44.00, "highest": 58.00, "mean": 49.80, "largest_swing": 14.00,
      "spell_count": 1,
      "spells": [{"from": "2027-01-04T10:20:00.000Z", "before": "2027-01-04T10:40:00.000Z",
                  "seconds": 1200, "lowest": 44.00, "highest": 58.00}],
      "gap_count": 1,
      "gaps": [{"from": "2027-01-04T11:10:00.000Z", "before": "2027-01-04T11:30:00.000Z", "seconds": 1200}],
      "days": [{"from": "2027-01-04T10:00:00.000Z",
                "seconds_in_range": 4800, "seconds_out_of_range": 1200, "seconds_unknown": 1200,
                "lowest": 44.00, "highest": 58.00, "mean": 49.80}]
    }

- `verdict` is `out_of_range` if any moment is, else `unknown` if any moment is, else `in_range`.
- The seconds are exact, with any fraction. `lowest` and `highest` are of the readings used.
- `mean` is weighted by time, over the moments that aren't unknown. A moment's humidity is halfway between the lowest and highest that hold then. Only the result is rounded, with a half going up.
- `largest_swing` is the greatest difference between readings used whose timestamps are at most 24 hours apart.
- `spells` are the unbroken stretches out of range, and `gaps` the unknown ones, as when a sensor was dead. Each list has the 100 longest, longest first and earliest first on a tie. The counts take in all of them.
- `days` go in steps of 24 hours from the period's start, so ask from local midnight to get local days. The last may be shorter.
- Where no reading holds at all, `lowest`, `highest`, `mean` and `largest_swing` are left out.

A year of readings by the minute takes about half a second, or two seconds while sensors send as fast as the server can file. Like any request, a report is stopped with an error after 30 seconds, or if it needs over 256 MiB. That takes tens of millions of readings in the period, or millions within a few days.

## What's proved
The proofs cover most of the way from a connection's bytes or a form's fields to the stored history, and from there to a report's verdict. The next section has the rest. They take three things on trust:

- Stet's own libraries work, such as the store, the listener and the calendar. That includes the listener handing over a connection that hasn't been read from, and the store finding just the readings between two timestamps.
- Each connection and each form gets an id of its own, which is a random 63-bit number.
- Only this program has written to the data folder.

Messages (src/collector.stet, src/streams.stet, src/outcomes.stet, src/readings.stet):
- **Split or packed.** However a connection's bytes are cut into reads, its messages come out the same, in order, with none skipped or repeated. Each is saved before the server waits for the next.
- **Later messages.** A bad or overlong message doesn't hide the ones after it, unless it's the first and begins with `/`. Line endings between messages change nothing, and those inside a message's count stay part of it. No input can crash or hang the parsers.
- **Staying connected.** The code that handles a connection only ends it after a bad length, a first message that begins with `/`, a save that it gave up on, or a failed read from the sensor, such as a timeout. That it only gives up at a shutdown, and that nothing else turns a sensor away or cuts it off while there's room, is only tested.
- **Web pages.** Nothing is filed from a syslog connection whose first space is followed by `/`. That covers a browser's request, whatever its method, headers and body.
- **From bytes to a reading.** Take a message of up to 64 KiB that follows RFC 5424 and escapes every `"`, `\` and `]` in its values. It may end with one LF or CR LF. It's filed if, and only if, it has a timestamp and one `chamber@32473` element with one clear artwork and one believable humidity. The reading has exactly that artwork and that time, whatever else the message holds.
- **Nothing is made up.** If any other message is filed, its artwork, humidity and timestamp are the ones in its text, leaving backslashes aside.
- **The humidity.** It's believable if, and only if, it's a plain decimal from 0 to 100. It's filed to the nearest hundredth, with a half going up.
- **Reasons.** A message that isn't filed is set aside as it came, or its first 1 KiB if it was too long. If it could be parsed, its reason is a fault that it really has.

Forms (src/by_hand.stet, src/main.stet):
- **The reading.** Once a form's three values have been read, they pass if, and only if, they'd be good in a message. All that a form can save is one reading, with that artwork, that time, the rounded humidity and the sensor `by hand`. A form is never set aside.
- **The answer.** A form gets 201 only after its save has succeeded, and 500 or above if that fails. It gets 400 only if no save was tried, so such a form changes nothing.

The history (src/state.stet, src/history.stet):
- **Filed or set aside.** Each saved message is either filed, under its artwork and timestamp, or set aside. Nothing else is stored but forms' readings. Trying a save again adds nothing, but a message that a sensor sends twice is filed twice.
- **Never changed.** No save changes or removes a reading or a set-aside message. That's also checked as the server runs.
- **Counts.** An artwork's `reading_count` is the number of its readings.
- **The right history.** A history shows only readings that were filed under the artwork that was asked for, as they were filed.

Reports (src/report.stet, src/timeline.stet):
- **Counted once.** A report's three times add up to the length of its period.
- **The verdict.** A report says `in_range` only if one of that artwork's readings holds at every moment, and none that holds is outside the range.
- **The figures.** The verdict is exactly the one that the stored readings give. So are the three times, `lowest` and `highest`, for the period and for each day. Neither the order of arrival nor a repeated message changes them.

## What's only tested
- **Keeping the data.** That a save which succeeds has reached the store, and outlasts a crash or a power failure, as a form that got 201 must. Also that a message's failed save is tried again, and what survives a full disk or a shutdown. The failures are simulated.
- **Strain.** That every reading is filed once, and no connection is closed, through crowds, backlogs and disk reads that fail, hang or give damaged bytes.
- **Which sensor.** That a message's `sensor` is its host name. A report's verdict depends on this, since a reading stops holding at the same sensor's next one. So give each probe its own host name.
- **Odd text.** Which identifiers are clear, if they aren't ASCII. That a lone backslash, as in `C:\new`, is kept, and that the other escapes in its message still work. That a malformed message is refused, and with the right reason.
- **The rest of a form.** That a good form gets 201, and is filed again if it's sent again. Also decoding its fields, refusing a missing, repeated or unknown one and naming it, refusing one that a browser sent or that has another label, and the answer's JSON.
- **The listings.** That they leave nothing out. Also their order, periods and pages, `received_at`, the way from a URL to the JSON, and refusing an unknown parameter or a bad cursor.
- **The rest of a report.** Its `mean`, `largest_swing`, spells and gaps, and that order and repeats don't change them. Also reading its parameters, writing its JSON, and that it describes one instant. src/report.tests compares whole reports with a slow model.
- **Connections.** Sensors that send at once, the timeouts, what's kept of a message that was cut off, that a line ending doesn't count as the start of one, and that the listener hands over first bytes that look like HTTP, TLS or STUN.

src/main.tests also sends generated streams, cut at generated places, through the whole server, and test/run.py runs the built server with 50 sensors, the largest messages and forms, and reports on a year of readings while more are filed. test/strain.py sends it crowds of up to 5,000 sensors, and test/failing_reads.py breaks its reads. slow/backlogs.py sends 5,000 backlogs at once, and has to be run by hand.
