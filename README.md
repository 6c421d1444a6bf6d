# Conservation chamber log collector

A TCP syslog server that files the humidity readings from conservation chambers under the artworks that they concern. It reads RFC 5424 messages with RFC 6587 octet counting, keeps the history on disk, and shows it over HTTP.

    stet build
    tmp/main --syslog 127.0.0.1:6601 --http 127.0.0.1:8080 --data data

There's no sign-in or encryption, so keep both ports on a network that you trust.

## Sending a reading
A sensor puts the artwork, and the relative humidity in percent, in a `chamber@32473` element. Inside a value, `"`, `\` and `]` each need a backslash before them. This is what goes on the wire, with no newline after it:

    98 <134>1 2027-01-06T10:00:00+01:00 case-4 hygro - - [chamber@32473 artwork="1924.7" humidity="48.5"]

To send one by hand:

    logger --tcp --octet-count --rfc5424 --server 127.0.0.1 --port 6601 --sd-id chamber@32473 \
      --sd-param 'artwork="1924.7"' --sd-param 'humidity="48.5"' reading

A message that's malformed, is over 64 KiB, or lacks a clear artwork, a humidity from 0 to 100 or a timestamp is set aside with a reason, and the connection goes on. A bad length is set aside too, but closes the connection, since there's no telling where the next message begins. src/reasons.stet lists the reasons, and NOTES.md has the finer rules.

## Seeing the history
Open these in a browser, or fetch them. Each gives JSON.

    curl 'http://127.0.0.1:8080/artworks'
    curl 'http://127.0.0.1:8080/readings?artwork=1924.7'
    curl 'http://127.0.0.1:8080/readings?artwork=1924.7&from=2027-01-01T00:00:00Z&before=2027-02-01T00:00:00Z'
    curl 'http://127.0.0.1:8080/set-aside'

Readings and set-aside messages come latest first. A page has up to 100 items, or up to 1,000 with `limit`. If there are more, it has a `next`, which you pass back as `cursor`.

## What's proved
Each item says where its proof stops. All of them take Stet's own libraries on trust, such as the store, the listener and the calendar.

- **Split or packed** (src/streams.stet, src/collector.stet). However a connection's bytes are cut into reads, the server saves the same outcomes for them, in order, with none skipped or repeated. It saves each message that has arrived before it waits for the next. This assumes that a connection hasn't been read from when the listener hands it over. What's kept of a message that was cut off, the timeouts, and closing a connection that begins as HTTP does are only tested.
- **Later messages.** Each message is found in its turn, whatever the ones before it hold, and even if they're too long. No input can make the framing or the parsers panic, or make the parsers loop forever. A connection is only given up after a bad length, or when it can't be read or its messages can't be saved.
- **From bytes to a reading** (src/outcomes.stet). A message of up to 64 KiB that follows RFC 5424 and escapes each `"`, `\` and `]` in its values is filed if, and only if, it has a timestamp and one `chamber@32473` element with one clear artwork and one believable humidity. Its reading has exactly that artwork and that time, whatever its other values and its free text hold. What "clear" means is proved for identifiers in ASCII, and only tested for others.
- **Nothing is made up.** For any bytes at all, a reading has the artwork, humidity and timestamp that they spell. This proof ignores backslashes, so it's only tested that one before an ordinary character is kept in the artwork.
- **The humidity** (src/readings.stet). It's believable just if it's a plain decimal whose exact value is from 0 to 100, and what's filed is the nearest hundredth to that value, with a half going up.
- **Reasons.** A message that isn't filed is set aside as it came, or its first 1 KiB if it was too long. If it could be parsed, its reason is a fault that it really has. That a malformed header or malformed structured data is always refused, and the reason that it gets, are only tested.
- **Filed or set aside** (src/state.stet). A save stores each of its messages in the one table that its outcome names, a reading under its artwork and timestamp, and stores no others. Nothing else in the program saves. Saving a message again adds nothing. Two connections' messages are told apart by a random 63-bit id, which is assumed to differ.
- **Never changed or lost.** No save changes or removes a reading or a set-aside message. That's also checked at run time, on every save. That the disk still has them after a crash or a power failure is only tested.
- **Counts.** An artwork's `reading_count` is the number of its readings. That's so of a new store, and every save keeps it so. Nothing checks it as the server runs.
- **The right history** (src/history.stet). A history shows only readings that were filed under the artwork that was asked for, as they were filed. That it shows all of them, their order, the period and the pages are only tested, against a plain list. So is the way from a URL to that listing, and from the listing to JSON.

The rest is only tested. That includes sensors that send at once, and what happens in a crash, a power failure, a full disk or a shutdown, which are simulated. src/main.tests also sends generated streams, cut at generated places, through the whole server, and test/run.py runs the built server with 50 sensors and the largest messages.
