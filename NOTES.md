# Notes

## Open questions
None.

## Rules that must always hold
1. A message comes out the same whether it arrives whole, split across reads or packed together with others. What's filed and what's set aside never depend on that.
2. An escaped quote, backslash or closing bracket never ends a value early.
3. A reading is filed only under the artwork that its message or form names, with the timestamp that it gives.
4. A message with no clear artwork or no believable humidity is never filed. It's set aside with a reason.
5. A message that's set aside doesn't stop the ones after it from being filed. The only exceptions are a bad length, and a connection's first message if it begins with `/`.
6. Once I've seen a reading in the history, it's never changed or lost, even if the power fails.
7. Line endings between messages change nothing, and a byte inside a message's count is never passed over as one.
8. A web page can't file a reading, as a message or as a form.
9. A report counts every moment of its period exactly once, so its three times add up to the period's length.
10. A report says `in_range` only if that artwork's readings cover the whole period and none that holds is outside the range.
11. Neither the order in which readings arrived nor a message that was sent twice changes a report.
12. A reading that got 201 is in the history, even if the power fails straight afterwards.
13. A form that gets 400 changes nothing.
14. While the server runs and has room for a sensor's connection, every good message on it is filed exactly once, however busy the server is, and even if the disk fails for a while.
15. A listing that's given a cursor either goes on from that cursor's place, or refuses it.

## Other rules
The owner has settled these:
- A reading is `[chamber@32473 artwork="…" humidity="…"]`, and a believable humidity is from 0 to 100.
- There's no sign-in, since the network is trusted. History is kept forever, and so are the messages that were set aside.
- Joiners and variation selectors are refused in an identifier, like other invisible characters.
- Identifiers are compared exactly, so `Vase` and `vase` are two artworks, and so are the two encodings of `café`.
- A sensor's clock is believed, even if it's far in the past or the future, and a message that's sent twice is filed twice.
- A sensor is its host name, and a reading can't be taken back.
- A malformed value in any element sets its message aside.
- A server with no room turns new connections away, and their messages are lost. So while the disk is full or failing, only as many wait as there's room for. One that's only busy keeps them waiting.

The rest:
- A message has one `chamber@32473` element, with `artwork` and `humidity` once each. A repeat is set aside even if it agrees. Other elements, other parameters and the free text are ignored.
- An artwork needn't be registered. Its identifier is 1 to 256 bytes of UTF-8, with no space at either end and no invisible character, such as a control character, a zero-width space or joiner, a soft hyphen or a byte order mark.
- Asking for the history or a report of an unclear identifier is an error, unless an earlier version filed readings under it.
- A parameter that a listing or the report doesn't have is reported ahead of any bad or missing one, and only the first is named. One with no name, as in `?=1`, gets 400 with no `field`.
- A cursor is checked last, so any other bad parameter is named ahead of it. The check catches slips, and doesn't stop a forger.
- A form gets 403 if it has an `Origin`, `Referer` or `Sec-Fetch-Site` header, whatever site that names, since a browser sent it (rule 8). One from a browser so old that it sends none of them can't be told from curl's.
- Only a form's first fault is named. A parameter in the URL comes first, then a body that isn't labelled as a form, then an unknown field, then one that's missing, repeated or badly encoded, and then a bad value.
- A form's field is bad if it has a malformed percent escape or isn't UTF-8, as a listing's parameter is.
- A body is read as a URL-encoded form if it's labelled as one, as `text/plain` or not at all. Any other label gets 400 with no `field`, and so does one that's sent twice or isn't UTF-8, or a `Content-Encoding` such as gzip. A body over 2 MB gets 413 before any of that.
- A form that's sent twice is filed twice, even with the same `Idempotency-Key`.
- A form doesn't wait for a full or failing disk, as a message does. It gets its error, and the server doesn't try again.
- A humidity is a plain decimal, with no exponent, plus sign or unit. It's rounded to two places, with a half going up, after its range is checked.
- A report's `low` and `high` are written like a humidity, but are never rounded, so even `45.000` is refused.
- A report's `from` and `before` are read as in `/readings`, so anything finer than a microsecond is dropped.
- A report's days are 24 hours long even where the clocks change. A day has the figures, and no verdict or swing.
- A timestamp is shown in UTC, beside the time that the message was received.
- Readings with the same timestamp go by the server's clock.
- RFC 5424 is followed strictly, in every element, except that a priority may have leading zeros and other elements may repeat. A `]` in a value has to be escaped. Only a space may follow the structured data, or one LF or one CR LF that ends the message. A backslash before any other character stands for itself.
- A length has one to nine digits and no leading zero. Any number of CR and LF bytes may come before it, or at the end of a connection, and nothing else may.
- A set-aside message is kept whole, with any line ending that its count takes in, or its first 1 KiB if it was too long. It's shown with U+FFFD for bytes that aren't UTF-8.
- A connection is closed after 48 hours of silence, or 5 minutes in the middle of a message. The part that came is set aside. A line ending between messages doesn't begin one.
- A connection's first bytes go by the same rules as any others, so a web request or a TLS greeting is a bad length. A first message that begins with `/` closes the connection even if line endings came before it, and as soon as its first 1 KiB has come if it's too long.
- While the disk is full or failing, messages and their connections wait, and the messages are saved once it works again. That includes reads that fail, are slow or give damaged bytes. There's no limit on the wait, and the log gives the reason at each try. Syslog has no acknowledgment, so a crash loses those that weren't saved yet. So does a shutdown, if it can't read and save them within about 7 seconds.
