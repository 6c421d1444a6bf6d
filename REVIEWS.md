# Reviews

## 2027-01-06: independent review

### What I tried
On the built server: odd identifiers, timestamps, periods and cursors; junk that resembles HTTP or STUN, whole and a byte at a time; resets in the middle of a message; 20,000 short connections; a million readings (6 s); the largest messages under a 128 MB memory limit; failing writes; kills while busy; a shutdown with 1.5 million messages unread (all were saved); a port or a data folder in use; and data that was linked, moved or cut short. I also ran `stet test --for 2m`, and read the claims against README.md.

### Bugs
Both have since been fixed.

1. **An artwork that can't be seen, or has an invisible character in it, is filed.**
   - Input: a good message whose `artwork` is only U+200B (a zero-width space). Or it's `vase` with U+FEFF before it, as when it's read from a file with a byte order mark, or with U+200B or U+00AD in it, as when it's pasted from a catalog.
   - Right answer: set aside as `unclear_artwork`. SPEC.md says so of a message with no clear artwork, and a blank name, or `vase` with a space after it, already is.
   - What it did: filed each under an artwork of its own, which is listed as a blank or as a second `vase`. The readings weren't in the vase's history, and nothing was set aside to say so.
2. **The test "whatever fails, …" fails under `stet test --for 2m`,** though the program is right.
   - Input: the simulation resets the connection when part of a message has been read.
   - Right answer, and what the program did: that part is set aside as `cut_off`. The test doesn't allow for it.

### For the owner to decide
The owner has since decided. 2, 8 and 9 were mended, and NOTES.md records the rest as they are.

I saw each of these. They're deliberate or the spec is silent, so none counts as a bug, but each could cost a conservator readings.
1. **Names that look alike are different artworks, with no warning.** `café` with its accent as one character and as two gave two histories. So did `a b` with a space and with a no-break space. A mistyped name does too. A list of registered artworks would catch them all.
2. **One newline after a message's counted bytes closes the connection.** Of 51 readings with a newline after the first, 50 were lost, and only the newline was set aside. A newline inside the count, straight after the `]`, sets that message aside. Both could be allowed.
3. **While the disk fails, only as many connections wait as the server can hold.** With a limit of 1,024 open files, 576 of 1,000 readings that each had their own connection were saved afterward. The rest were turned away, which only the log shows.
4. **Anyone who can reach the ports** can file a reading under any artwork, read everything or fill the disk, and a false reading can never be removed.
5. **A sensor's clock is always believed.** A reading from the year 9999 stays at the top of its history, and one from 1970 is at the bottom.
6. **A message that's sent twice is filed twice.**
7. **A malformed value in an unrelated element sets a good reading aside.**
8. **A first message that looks like HTTP or STUN closes the connection,** with nothing set aside, and the readings after it are lost. I found no valid syslog message that does.
9. **A misspelled filter is ignored.** `to=…` in place of `before=…` gives the whole history.

## 2027-01-06: second review, with reports and forms

### What I tried
All on the built server. Apart from what's listed below, it behaved as README.md and NOTES.md say.
- **Answers.** About 3,000 random reports and listings matched a model that I wrote, with ties, repeats, readings by hand, and times a microsecond from a day's edge or near the years 1 and 9999. So did 50,000 messages full of quotes, brackets and lone backslashes, cut at random.
- **Forms.** Odd identifiers, numbers, times, encodings and headers, bodies that were chunked or cut short, and 20 of the largest at once.
- **Failures.** Twelve kills and shutdowns while forms and messages poured in lost no form that got 201, and filed none twice. Nor was anything lost when writes failed for over five minutes with a sensor connected. Forms got 507 while writes failed, and 503 once the data folder was removed or replaced.
- **Sizes.** A report on 6 million readings took 2 s, and 40 reports at once on a year by the minute took 10 s. I also tried 500,000 sensors, and a clock that's stuck.

### Bugs
I found one, which is minor, since no ordinary client would send it. It has since been fixed.

1. **A multipart body can be filed, even with an unknown field.**
   - Input: `POST /readings` with `Content-Type: multipart/form-data; boundary=b`. The body is `artwork=` and CR LF, and then an ordinary multipart form with `artwork` `mp`, `humidity` `48.5`, `taken_at` `2027-01-04T10:00:00Z` and `sensor` `a`.
   - Right answer: 400, with nothing filed. NOTES.md says so of a multipart body, and README.md of an unknown field. Without its first line, that body does get 400.
   - What it did: answered 201, and filed 48.50 under `mp`.

### For the owner to decide
The owner has since decided. 3 and 5 were mended, and README.md gives the rest as they are.

I saw each of these. They're deliberate, or the spec is silent, or they're the library's way, so none counts as a bug.
1. **Two probes behind one host name are one sensor, which can hide a damp chamber.** A sensor is just its message's host name, and neither README.md nor NOTES.md said so. Every ten minutes `case-4 probe1` sent 70, and `case-4 probe2` sent 50 a second later. The hour's report had only 6 seconds out of range, and the one from 10:01 to 10:10 said `in_range`.
2. **A slip in a form spoils a report for good.** I entered 84.5, and then 48.5 for the same time. Both hold, so that half hour is `out_of_range`, with a mean of 66.50.
3. **README.md's curl line can file a reading under another artwork.** `-d artwork=A+B` got 201 for `A B`. README.md warns of it, but the line that people will copy still has `-d`.
4. **When the connections are used up, more sensors' readings are lost, even with a good disk.** With a hard limit of 1,024 open files, 576 of 1,000 sensors that stayed connected were served. Ten later readings were lost too. Nothing was set aside, and only the log shows it.
5. **A bad `cursor` gets the first page again, with 200.** That's so for one that's cut short, `null`, `2` or another artwork's. A script that mangles it would count readings twice, or never end.
6. **Damage to the journal after a kill loses readings, and only the log hints at it.** I killed the server after 200 forms got 201, and cut `state.1` in half. It started with 81 readings. After a clean stop, the same damage is refused with exit code 4.

### What's called proved
In a copy, I made four slips at once, and all 131 claims were still proved. README.md now gives each as a gap.
- Every form is refused, since `taken_at` counts as unknown.
- Every form has the same id, and `received_at` is its `taken_at`. A second form for that artwork and time would get 201 and add nothing.
- A message's sensor is dropped, which would change verdicts.
- A save changes a copy of the state, so nothing reaches the store. The compiler did warn of this one.

## 2027-01-06: third review, of what the second left out

### What I tried
All on the built server. Apart from what's listed below, it behaved as README.md and NOTES.md say. The second review's bug is still open.
- **The disk.** Reads that fail, syncs that fail or take 12 s, and a table's file with one bit changed, cut short or missing. Damage never gave a wrong report: it got 500, or exit code 4 at the start.
- **Crowds.** Up to 10,000 sensors at once, backlogs from 5 to 5,000 of them, single messages during 60 long reports, 500,000 artworks, and a server that was paused for 40 s.
- **Pages.** Cursors with the longest identifiers, across a restart, with a changed period and while more readings were filed. Also 1,200 of the largest set-aside messages.
- **Long connections.** Four million readings on one, after 500,000 one-byte messages, the largest messages made of tiny elements or digits, and messages inside messages. Also five real minutes of silence inside a message and between messages, and 600 connections that never spoke.
- **Forms.** Identifiers that look like numbers or JSON, other methods, and a good form after 5,000 bad ones. In the conditions of each bug below, forms got 201, 500 or 503, and the count grew by just the number that got 201.
- **The rest.** Data that an early version (7fdd117) wrote before it was killed, README.md's `logger` line with escapes, empty and repeated parameters, times at the ends of the calendar, host names, and shutdowns while sensors send.

### Bugs
I found two. Both lose good readings with nothing set aside, and only the log shows it. Both have since been fixed.

1. **While the disk fails to read, sensors are cut off and their readings are lost.**
   - Input: file 20,000 readings for each of 50 artworks, and restart. Connect 50 sensors, one for each artwork, and have each send 20 new readings over four seconds. For just those seconds, make reads fail, with `strace -f -p PID -e inject=preadv2:error=EIO`. Emptying `store/*.table` in the data folder, and then writing their bytes back, does the same.
   - Right answer: all 1,000 are filed. NOTES.md says that while the disk is failing, messages and their connections wait, and the messages are saved once it works again. When writes failed in place of reads, all 1,000 were.
   - What it did: in three runs, it closed 9, 6 and 6 of the connections, each with `Panic … "the task gave up", with code damaged_row`. The message that was being saved was lost, with those that followed it on that connection. My sensors didn't reconnect, and 883, 932 and 920 readings were filed. One changed bit in a table's file also cut a sensor off with that panic.
2. **With a good disk, many backlogs at once cause a panic that loses some of them.**
   - Input: with no data, connect 1,500 sensors, each with its own artwork, and wait until a first reading from each is filed. Then have them all send a day of readings by the minute (1,440 each), as after a network outage.
   - Right answer: all are filed, however long that takes. Each message is good, each connection was already being served, and nothing was failing or stopping.
   - What it did: logged many a `couldn't save a batch …`, and `Panic … "the task gave up", with code server.rows_unread`. One sensor's connection was reset, and 1,396 of its 1,440 readings were lost. All six runs with 1,500 to 3,000 sensors lost readings, from 1,368 to 5,584 of them. A run with 1,000 lost none. The number depends on the machine: on a second one, 1,500 sensors lost none, 3,000 lost 700 readings, and 5,000 lost 8,393.

### For the owner to decide
The owner has since decided. 1 was mended, and README.md gives the rest as they are.

I saw each of these. They're the library's way, so none counts as a bug.
1. **A busy server turns sensors away even when it has room for them.** 5,000 sensors each connected, sent 100 readings and closed. In three runs, only 1,209 to 2,029 of them were filed, though 10,000 with one reading each all were. No sender saw an error, nothing was set aside, and the log had one line, `the server is overloaded`. README.md and NOTES.md only warn of a server with no room.
2. **A clean restart loses readings from sensors that stay connected.** A sensor that sent 100 a second lost the 50 that it sent in the half second after SIGTERM. It saw no error until the server had exited, with code 0. A quiet sensor lost its first reading after the restart, and only saw an error at its second. NOTES.md only says that a shutdown loses what it can't save in about 7 seconds.
3. **Under a full host name, a form is filed but the history can't be read.** With `Host: collector.museum.org`, `POST /readings` got 201 and `GET /artworks` got 421. The error says to set `HOSTS`, which README.md doesn't mention.
4. **SIGHUP ends the server at once,** with no clean shutdown. Closing the terminal that it was started in would send that.
