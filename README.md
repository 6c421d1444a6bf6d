# Conservation chamber log collector

A TCP syslog server that files the humidity readings from conservation chambers under the artworks that they concern. It reads RFC 5424 messages with RFC 6587 octet counting, keeps the history on disk, and shows it over HTTP.

    stet build
    tmp/main --syslog 127.0.0.1:6601 --http 127.0.0.1:8080 --data data

There's no sign-in or encryption, so keep both ports on a network that you trust.

## Sending a reading
A sensor puts the artwork, and the relative humidity in percent, in a `chamber@32473` element. Inside a value, `"`, `\` and `]` each need a backslash before them. This is what goes on the wire, with no newline after it:

    98 <134>1 2027-01-06T10:00:00+01:00 case-4 hygro - - [chamber@32473 artwork="1924.7" humidity="48.5"]

To send one by hand:

    logger --tcp --octet-count --rfc5424 --server 127.0.0.1 --port 6601 --sd-id chamber@32473 \
      --sd-param 'artwork="1924.7"' --sd-param 'humidity="48.5"' reading

A message that's malformed, is over 64 KiB, or lacks a clear artwork, a humidity from 0 to 100 or a timestamp is set aside with a reason, and the connection goes on. A bad length is set aside too, but closes the connection, since there's no telling where the next message begins. src/reasons.stet lists the reasons, and NOTES.md has the finer rules.

## Seeing the history
Open these in a browser, or fetch them. Each gives JSON.

    curl 'http://127.0.0.1:8080/artworks'
    curl 'http://127.0.0.1:8080/readings?artwork=1924.7'
    curl 'http://127.0.0.1:8080/readings?artwork=1924.7&from=2027-01-01T00:00:00Z&before=2027-02-01T00:00:00Z'
    curl 'http://127.0.0.1:8080/set-aside'

Readings and set-aside messages come latest first. A page has up to 100 items, or up to 1,000 with `limit`. If there are more, it has a `next`, which you pass back as `cursor`.

## What's proved
- **Framing.** A message of up to 64 KiB is found once all of it has arrived, whatever it holds. It's exactly the bytes that its length counts, and nothing that arrives later changes it. The loop that reads a connection and steps from one message to the next is only tested.
- **Escapes.** Any value that's properly escaped reads back as it was, and ends at its own closing quote. Parsing the names and brackets around values, and the header, is only tested.
- **The right artwork.** A reading has the artwork that its parsed message names, which names no other in a `chamber@32473` element, and has that message's timestamp. Its humidity is read from that element, and is from 0 to 100. Reading and rounding the number, accepting every good message, and giving the right reason for a bad one are only tested.
- **Filing.** Filing a reading stores its humidity under its artwork and timestamp, and changes no other reading. This takes the store's library on trust.
- No input can make the framing or the parsers panic.

Every save is checked at run time, and refused if it would change or remove a reading or a set-aside message.

The rest is only tested. That includes the HTTP listings, sensors that send at once, and what happens in a crash, a power failure, a full disk or a shutdown, which are simulated. test/run.py also runs the built server with 50 sensors and the largest messages.
