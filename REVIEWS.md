# Reviews

Bugs 1 to 3 of the first review, and 1 and 2 of the second, have since been fixed. The other five are open.

## 2027-01-08, at f64faf3
This used the built server, real sockets, the sample caller and the `Gateway` in test/support.py.

**Tried, with nothing wrong:** malformed lines and the edges of names, sizes and quotas. Limits on age, bytes and both, through gateways that reset, close or go silent, with up to four callers and over 600 handovers. Stalls and slow drips at each place in a request. Twenty connections asking for one trial at once. Six connections sending overlapping parts through 12 kills, and then `CLEAR`. A photos folder that's away, replaced or linked, and a file cut short before its check. A 4 GiB upload (38 s), 100,000 uploads (9 s), and 500 cuts or 2,000 open connections (2 ms a `PING` at most).

### Bugs, worst first
1. **A repeated `FINISH` publishes a file that isn't whole, even over the good photo.**
   - Input: send 1,000 bytes of a 2,000-byte photo, and copy the photos folder. Send the rest and `FINISH`, and copy the data folder, as a backup of a running server would. Restore both copies, and upload the photo again with demo/upload.py.
   - Right: `ERR digest`, and the upload starts again. Rule 4 says that a finished upload is whole, and README.md's only exception is a file that was removed.
   - Seen: the caller printed `done`, and `finished/` had a file of 1,000 bytes. Nothing was logged.
   - It needs no backup. Move `incoming/SITE` aside after the first 1,000 bytes, let the caller finish, put the old file back and repeat `FINISH`. That got `OK`, and **replaced the whole photo with the 1,000 bytes.** A file cut to 10 bytes after a `FINISH` had failed to move it was published too.
2. **A slow caller can't upload while a fast one at its site is uploading.**
   - Input: two sample callers of one site, each behind `Gateway("reset", max_age=4)`. One sends 30 MB at `speed=300000`. After 15 s, when the limit is known, the other sends 300 KB at `speed=20000`. Neither speed changes.
   - Right: it's advised parts that it can send before the limit, and finishes. SPEC.md has each caller advised on part sizes and handed over beforehand, and rule 5 says the same.
   - Seen: the advice stayed at about `part=120000`, and each of its connections was cut at 80,000 bytes. After 11 cuts in 67 s it gave up, with nothing committed. Alone, it finished with only a trial's cut. NOTES.md allows a cut in a part that was sized before a link slowed down, but these were all sized afterwards.
3. **A close by the server becomes a cut, and gets limits blamed where there's no gateway.**
   - Input: connect directly, and send 100,000 `BEGIN` lines before reading any reply. (50,000 fitted in the system's buffers.) After 60 s the server drops the connection for not reading. Report it `LOST`, as after any break, and do it all once more.
   - Right: no cuts. Rule 2 says that a deliberate close by the server never counts as one.
   - Seen: two cuts with `how=reset`, and `likeliest=age,bytes,idle`. The whole site was advised `keepalive_ms=26884 max_age_ms=27588 max_bytes=7258212`.
4. **The sample caller gives up if the connection that it lost has been forgotten.**
   - Input: behind `Gateway("reset", max_bytes=20000, max_idle=2)`, suspend one caller in mid-upload with SIGSTOP, as when a laptop is shut. Let another of that site upload 10 MB, which takes over 500 connections. Resume the first.
   - Right: it reconnects and finishes, as after any other cut.
   - Seen: it printed `can't upload: missing` and exited with 1, though its upload was still there.
5. **The sample caller counts a shutdown as a cut.**
   - Input: send the server SIGTERM during an upload through `Gateway("reset", speed=200000)`, which has no limit, and start it again.
   - Right: `0 cuts`, since SPEC.md says that deliberate closes never count.
   - Seen: `done, with 1 cuts and 0 handovers`. The server's report rightly had none.

### Gaps for the owner to decide
README.md or NOTES.md names each of these. All but the first were tried, and they did as described.
- Tokens and photos cross the guest network unencrypted.
- If a file is removed after its digest matched and before it's moved, `FINISH` gets `OK` with no photo. `BEGIN` then says `gaps=none`, so sending it again doesn't mend that.
- A late `DELETE`, on a connection that wasn't reported, removes a photo that was deleted and uploaded again unchanged.
- If `--photos` is a mount point and its disk is away, `FINISH` discards confirmed parts, and `DELETE` gets `OK` but leaves the photo.
- Two callers that fall silent in a part at about the same size, as two shut laptops might, get a limit blamed with no `LOST`. A caller that never says `LOST` was reset five times by a real limit, and got no advice.
- A `PING` sent behind a 2 GiB `FINISH` ruled out a true age limit of 1.2 s. A kill in the middle of a part brought back a limit that the part had outlived.
- Bytes are counted as the server sees them. Two connections that each sent 300 `BEGIN`s ahead, through a limit of 50,000 bytes, were recorded as cut at 31,955 and 40,782, so no limit was suspected.

These were seen too, and neither file names them:
- A start with an empty data folder, as from another working folder with `DATA` unset, only logs a warning. A different photo of the same name then replaces a finished one, with no `ERR conflict`.
- If `finished/` is a link to somewhere outside the photos folder, `FINISH` gets `ERR down`.
- Finished photos have mode 0600, so the booking site has to run as the server's user to read them.

## 2027-01-08, a second look, at 3f8eb26
The code hasn't changed, so the five bugs above still stand. This used the built server, the sample caller, and a relay like `Gateway` that also delays each 1,400-byte packet, and can pause.

**Tried, with nothing wrong:** round trips of up to 600 ms, a link that allows bursts, and a gateway that goes mute. A limit that's lifted and retested, or swapped for another kind. A server that's suspended for 65 s in mid-part, or short of file descriptors. Failed writes to a photo and to the records. CRLF with a half-close, and a sync marker for the longest name. A data folder from 7a26e8f, opened by this build. 1,000 sites of 251 records each (0.2 s for `SITES`, 0.4 s to restart, 32 MB).

### Bugs, worst first
1. **After one slow moment, a site's parts stay tiny, and its uploads take over 25 times as long.**
   - Input: a link of 500,000 bytes a second with 20 ms each way, which resets at an age of 30 s. Let the sample caller learn that limit. Upload 7,000 bytes, with the link pausing once for 18 s after the first 4,500. Then upload 2 MB, with no pause.
   - Right: about 4.4 s, which is what 2 MB took just before the pause. The link is as fast as it was.
   - Seen: 122 s. The advice fell from `part=1048576` to `part=746`, and was the same after the whole photo and four handovers. With a limit of 4 s and a pause of 2.5 s, it was 128 s and 38 handovers, against 4.8 s and one.
   - It needs no pause. Behind the 4 s limit, sending the 7,000 bytes at 2,500 a second did it too, and a restart of the server didn't end it. NOTES.md says how speed is measured, but not that it may fail to recover.
2. **A deleted photo is published again by requests that turn up late on a lost connection.**
   - Input: connection 1 sends `BEGIN`, one `PART` and `FINISH` for a 2,000-byte photo, ahead of their replies and with its digest, and they're held up. Connection 2 says `LOST 1`, uploads the photo, and then sends `DELETE` with its digest, which gets `OK`. Now connection 1's requests arrive. `CLOSED 1` gives the same result.
   - Right: the photo stays deleted. By rule 3, each part is committed once, whichever connection carries it. README.md's exceptions are a request with no digest, and a late `DELETE`.
   - Seen: both connections got `OK committed=2000`, and the photo was back in `finished/`, with nothing to tell the hotel. A `BEGIN` for its replacement then got `ERR conflict`, as it did when only the old `BEGIN` arrived.
3. **The sample caller ignores its advice while it hashes a file or waits for `FINISH`, and is cut.**
   - Input: send all the parts of a 3 GiB file directly. Teach the server a gateway's idle limit of 2 s by two cuts, so that it advises `keepalive_ms=1280`. Run the sample caller on that file through the gateway.
   - Right: no cuts. README.md says to `PING` after `keepalive_ms` and to open a successor at `max_age_ms`, and demo/upload.py says that it follows the advice.
   - Seen: `done, with 2 cuts`, one before its `BEGIN` and one during its `FINISH`. Behind a known age limit of 4 s, it was cut before its `BEGIN`. The file did finish both times.
4. **An idle limit isn't suspected if the silence falls within a part and the gateway closes in an orderly way.**
   - Input: the sample caller uploads four photos of 500 KB through a gateway that closes both ends after 2 s of idleness. The link pauses for 3 s in each, after 100, 200, 300 and 400 KB.
   - Right: `likeliest=idle`, as it is when the same gateway resets. SPEC.md has the server test which limits explain the breaks, and no connection survived such a silence.
   - Seen: `cuts=4 likeliest=none`, though all four `cut` lines had `idle_ms=2000`. No line suspected idleness or ruled it out.
5. **A file's name can make the sample caller delete another photo.**
   - Input: upload lobby.jpg. Then upload a file whose name has three lines: `q 1 ` and 64 zeros, `DELETE lobby.jpg`, and `BEGIN z`. It would take a hostile file, but `demo/upload.py HOST:PORT *` would pick one up.
   - Right: that name is refused, and nothing else changes.
   - Seen: lobby.jpg was removed from `finished/`, and the caller ended with a traceback.

### Gaps for the owner to decide
These follow from rules in README.md or NOTES.md, and each was seen.
- A pause that was survived before the gateway changed still rules out its new idle limit. One connection was quiet for 4 s, and then kept pinging. A limit of 2 s was then set, and cut four others, with no advice.
- If an age limit is tightened while a byte trial is due, the trial's cut counts for bytes. After a change from 6 s to 2 s, the report suspected a new byte limit that didn't exist, and the advice stayed at `max_age_ms=4957`.
- Uploads that were begun and abandoned count toward the quota until a `DELETE`, and no request lists their names. Twenty-five of 4 GiB filled it.
- The sample caller stops the whole collection at a name such as `Lobby 1.jpg` or `é.jpg`, with `can't upload: bad` and no file's name. If a photo is edited during its upload, it fails with `digest`, and the next run with `conflict`.

These were seen too, and neither file names them:
- A `FINISH` that gets `ERR digest`, or a `DELETE`, removes whatever has that name in `finished/SITE`, even if that upload's record never put it there. With a data folder that was copied before the photos, resuming an upload removed the whole photo until it was sent again. A site could also remove a file that the booking site had put there.
- One site can hold every connection (96, with 256 file descriptors). Other sites and staff then get `BYE full`.
