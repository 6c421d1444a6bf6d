# Conservation chamber log collector

A TCP syslog server that files the humidity readings from conservation chambers under the artworks that they concern. It reads RFC 5424 messages with RFC 6587 octet counting, keeps the history on disk, and shows it over HTTP.

    stet build
    tmp/main --syslog 127.0.0.1:6601 --http 127.0.0.1:8080 --data data

There's no sign-in or encryption, so keep both ports on a network that you trust.

## Sending a reading
A sensor puts the artwork, and the relative humidity in percent, in a `chamber@32473` element. Inside a value, `"`, `\` and `]` each need a backslash before them. This is what goes on the wire:

    98 <134>1 2027-01-06T10:00:00+01:00 case-4 hygro - - [chamber@32473 artwork="1924.7" humidity="48.5"]

Every message needs its length. Line endings between messages are passed over, and the length may take in one LF or CR LF straight after the last `]`. To send one by hand:

    logger --tcp --octet-count --rfc5424 --server 127.0.0.1 --port 6601 --sd-id chamber@32473 \
      --sd-param 'artwork="1924.7"' --sd-param 'humidity="48.5"' reading

Identifiers are compared byte for byte, so two that look the same may be two artworks, each with its own history and no warning. `café` with its accent as one character (U+00E9) isn't `café` with it as two (`e` and U+0301). Spell an artwork the same way in every sensor and request.

A message that's malformed, is over 64 KiB, or lacks a clear artwork, a humidity from 0 to 100 or a timestamp is set aside with a reason, and the connection goes on. A bad length is set aside too, but closes the connection, since there's no telling where the next message begins. An ordinary web request or TLS greeting is a bad length.

If a connection's first message begins with `/`, it's set aside and the connection is closed, so any readings after it are lost. That's how a web request begins if its method is made of digits, and it keeps a web page from filing readings through a visitor's browser.

src/reasons.stet lists the reasons, and NOTES.md has the finer rules.

## Seeing the history
Open these in a browser, or fetch them. Each gives JSON.

    curl 'http://127.0.0.1:8080/artworks'
    curl 'http://127.0.0.1:8080/readings?artwork=1924.7'
    curl 'http://127.0.0.1:8080/readings?artwork=1924.7&from=2027-01-01T00:00:00Z&before=2027-02-01T00:00:00Z'
    curl 'http://127.0.0.1:8080/set-aside'

Readings and set-aside messages come latest first. A page has up to 100 items, or up to 1,000 with `limit`. If there are more, it has a `next`, which you pass back as `cursor`. A parameter that a listing doesn't have gets 400, even if it's empty, and the response names it in `field`.

## What's proved
The proofs cover the way from a connection's bytes to the stored history. They take Stet's own libraries on trust, such as the store, the listener and the calendar.

- **Split or packed** (src/streams.stet, src/collector.stet). However a connection's bytes are cut into reads, its messages come out the same, in order, with none skipped or repeated. Each is saved before the server waits for the next. This assumes that the listener hands over a connection that hasn't been read from.
- **Later messages.** A bad or overlong message doesn't hide the ones after it, unless it's the first and begins with `/`. Nor do line endings between them. A byte inside a message's count is never passed over as one. No input can crash or hang the parsers. The server only gives up a connection after a bad length, a first message that begins with `/`, a failed read or a failed save.
- **Web pages** (src/collector.stet). Nothing is filed from a connection whose first space is followed by `/`, as a web request's is, whatever its method, headers and body. This too assumes a connection that hasn't been read from.
- **From bytes to a reading** (src/outcomes.stet). Take a message of up to 64 KiB that follows RFC 5424 and escapes every `"`, `\` and `]` in its values. It may also end with one LF or CR LF after its structured data. It's filed if, and only if, it has a timestamp and one `chamber@32473` element with one clear artwork and one believable humidity. The reading has exactly that artwork and that time, whatever else the message holds. Which identifiers are clear is proved for ASCII, and only tested for other characters.
- **Nothing is made up.** For any other message, less is proved: if it's filed, its artwork, humidity and timestamp are the ones in its text, leaving backslashes aside. So for a message with a lone backslash, as in `C:\new`, it's only tested that the backslash is kept and that its other escapes still work.
- **The humidity** (src/readings.stet). It's believable if, and only if, it's a plain decimal from 0 to 100. It's filed to the nearest hundredth, with a half going up.
- **Reasons.** A message that isn't filed is set aside as it came, or its first 1 KiB if it was too long. If it could be parsed, its reason is a fault that it really has. It's only tested that a malformed message is refused, and with the right reason.
- **Filed or set aside** (src/state.stet). Each saved message is either filed, under its artwork and timestamp, or set aside, and nothing else is stored. Trying a save again adds nothing, but a message that a sensor sends twice is filed twice. This assumes that no two connections draw the same random 63-bit id.
- **Never changed.** No save changes or removes a reading or a set-aside message. That's also checked as the server runs.
- **Counts.** An artwork's `reading_count` is the number of its readings, in any store that only this program has written.
- **The right history** (src/history.stet). A history shows only readings that were filed under the artwork that was asked for, as they were filed.

## What's only tested
- **Keeping the data.** That a failed save is tried again, and what survives a crash, a power failure, a full disk or a shutdown. These are simulated.
- **Seeing all of it.** That the listings leave nothing out, their order, periods and pages, the way from a URL to the JSON, and refusing an unknown parameter.
- **A reading's details.** Its `sensor` and `received_at`.
- **Connections.** Sensors that send at once, the timeouts, what's kept of a message that was cut off, that a line ending doesn't count as the start of one, and that the listener hands over first bytes that look like HTTP, TLS or STUN.

src/main.tests also sends generated streams, cut at generated places, through the whole server, and test/run.py runs the built server with 50 sensors and the largest messages.
