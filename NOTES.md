# Notes

## Open questions
None.

## Rules that must always hold
1. What's filed and what's set aside never depend on whether a message arrives whole, split across reads or packed together with others, nor on line endings between messages. A byte inside a message's count is never passed over as a line ending.
2. An escaped quote, backslash or closing bracket never ends a value early.
3. A reading is filed only under the artwork that its message or form names, with the timestamp that it gives.
4. A message with no clear artwork or no believable humidity is never filed. It's set aside with a reason.
5. A message that's set aside doesn't stop the ones after it from being filed. The only exceptions are a bad length, and a connection's first message if it begins with `/`.
6. While the server runs and has room for a sensor's connection, every good message on it is filed exactly once. If the server is busy, or the disk is full, is slow, fails or gives damaged bytes, the message and its connection wait with no time limit, and the log gives the reason at each failed try. Only as many connections wait as there's room for.
7. A reading that has been seen in the history, or whose form got 201, is kept forever and never changed, even if the power fails straight afterwards.
8. A form that gets 400 changes nothing.
9. A web page can't file a reading, as a message or as a form.
10. A listing that's given a cursor either goes on from that cursor's place, or refuses it.
11. A report counts every moment of its period exactly once, so its three times add up to the period's length.
12. A report says `in_range` only if that artwork's readings cover the whole period and none that holds is outside the range.
13. Neither the order in which readings arrived nor a message that was sent twice changes a report.

## Other rules
These are the ones that neither SPEC.md nor README.md gives.

### A reading's values, in a message or a form
- An artwork's identifier is clear if it's 1 to 256 bytes of UTF-8, with no space at either end and no invisible character, such as a control character, a zero-width space, a joiner, a variation selector, a soft hyphen or a byte order mark. It needn't be registered.
- A humidity has no exponent, plus sign or unit. Its range is checked before it's rounded.
- A timestamp has to fall in the years 0000 to 9999 once it's in UTC, so `9999-12-31T23:00:00-01:00` is too late. Otherwise a message is set aside as `bad_timestamp`, and a form gets 400 with `taken_at` in `field`. Within those years it's believed, however far it is in the past or the future.

### Messages
- A length has one to nine digits and no leading zero. Any number of CR and LF bytes may come before it, or at the end of a connection, and nothing else may.
- RFC 5424 is followed strictly, except that a priority may have leading zeros and other elements than `chamber@32473` may repeat. So a malformed value in any element sets its message aside. In a value, a backslash before anything but `"`, `\` or `]` stands for itself.
- A message that repeats its `chamber@32473` element, its `artwork` or its `humidity` is set aside, even if the repeat agrees. What other elements, other parameters and the free text say is ignored.
- A set-aside message is kept forever, with any line ending that its count takes in. It's shown with U+FFFD for bytes that aren't UTF-8.

### Connections and shutdowns
- A connection is closed after 48 hours of silence, or 5 minutes in the middle of a message. The part that came is set aside. A line ending between messages doesn't begin one.
- A first message that begins with `/` closes the connection even if line endings came before it, and as soon as its first 1 KiB has come if it's too long.
- A shutdown goes on trying to save the waiting messages for about 7 seconds, even while the disk's reads are failing.

### Forms
- A form counts as a browser's if it has an `Origin`, `Referer` or `Sec-Fetch-Site` header, whatever site that names. One from a browser so old that it sends none of them can't be told from curl's.
- A body is read as a URL-encoded form if it's labelled as one, as `text/plain` or not at all. A `Content-Type` that's sent twice or isn't UTF-8 gets 400 with no `field`, as any other label does, and so does a `Content-Encoding` such as gzip. A body over 2,000,000 bytes gets 413 before any of that.
- Only a form's first fault is named. A parameter in the URL comes first, then a body that isn't labelled as a form, then an unknown field, then one that's missing, repeated or badly encoded, and then a bad value.
- A form's field, like a URL's parameter, is badly encoded if it has a malformed percent escape or isn't UTF-8.
- A form that can't be saved gets its error without waiting for the disk to work, and the server doesn't try again.
- An `Idempotency-Key` is ignored.

### Listings and reports
- Only one parameter is named in an error. An unknown one comes first, then a bad or missing one, and a bad cursor comes last. One with no name, as in `?=1`, gets 400 with no `field`.
- A cursor's check catches slips, and doesn't stop a forger.
- Asking for the history or a report of an unclear identifier is an error, unless an earlier version filed readings under it.
- In `from` and `before`, anything finer than a microsecond is dropped.
- Readings with the same timestamp are listed in the order of the server's clock.
- A report's `low` and `high` are never rounded, so even `45.000` is refused.
- A report's days are 24 hours long even where the clocks change.
