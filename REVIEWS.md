# Reviews

## 2027-01-06: independent review

### What I tried
On the built server: odd identifiers, timestamps, periods and cursors; junk that resembles HTTP or STUN, whole and a byte at a time; resets in the middle of a message; 20,000 short connections; a million readings (6 s); the largest messages under a 128 MB memory limit; failing writes; kills while busy; a shutdown with 1.5 million messages unread (all were saved); a port or a data folder in use; and data that was linked, moved or cut short. I also ran `stet test --for 2m`, and read the claims against README.md.

### Bugs
Both have since been fixed.

1. **An artwork that can't be seen, or has an invisible character in it, is filed.**
   - Input: a good message whose `artwork` is only U+200B (a zero-width space). Or it's `vase` with U+FEFF before it, as when it's read from a file with a byte order mark, or with U+200B or U+00AD in it, as when it's pasted from a catalog.
   - Right answer: set aside as `unclear_artwork`. SPEC.md says so of a message with no clear artwork, and a blank name, or `vase` with a space after it, already is.
   - What it did: filed each under an artwork of its own, which is listed as a blank or as a second `vase`. The readings weren't in the vase's history, and nothing was set aside to say so.
2. **The test "whatever fails, …" fails under `stet test --for 2m`,** though the program is right.
   - Input: the simulation resets the connection when part of a message has been read.
   - Right answer, and what the program did: that part is set aside as `cut_off`. The test doesn't allow for it.

### For the owner to decide
The owner has since decided. 2, 8 and 9 were mended, and NOTES.md records the rest as they are.

I saw each of these. They're deliberate or the spec is silent, so none counts as a bug, but each could cost a conservator readings.
1. **Names that look alike are different artworks, with no warning.** `café` with its accent as one character and as two gave two histories. So did `a b` with a space and with a no-break space. A mistyped name does too. A list of registered artworks would catch them all.
2. **One newline after a message's counted bytes closes the connection.** Of 51 readings with a newline after the first, 50 were lost, and only the newline was set aside. A newline inside the count, straight after the `]`, sets that message aside. Both could be allowed.
3. **While the disk fails, only as many connections wait as the server can hold.** With a limit of 1,024 open files, 576 of 1,000 readings that each had their own connection were saved afterward. The rest were turned away, which only the log shows.
4. **Anyone who can reach the ports** can file a reading under any artwork, read everything or fill the disk, and a false reading can never be removed.
5. **A sensor's clock is always believed.** A reading from the year 9999 stays at the top of its history, and one from 1970 is at the bottom.
6. **A message that's sent twice is filed twice.**
7. **A malformed value in an unrelated element sets a good reading aside.**
8. **A first message that looks like HTTP or STUN closes the connection,** with nothing set aside, and the readings after it are lost. I found no valid syslog message that does.
9. **A misspelled filter is ignored.** `to=…` in place of `before=…` gives the whole history.
