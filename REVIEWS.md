# Reviews

## 2027-01-08, at f64faf3
This used the built server, real sockets, the sample caller and the `Gateway` in test/support.py.

**Tried, with nothing wrong:** malformed lines and the edges of names, sizes and quotas. Limits on age, bytes and both, through gateways that reset, close or go silent, with up to four callers and over 600 handovers. Stalls and slow drips at each place in a request. Twenty connections asking for one trial at once. Six connections sending overlapping parts through 12 kills, and then `CLEAR`. A photos folder that's away, replaced or linked, and a file cut short before its check. A 4 GiB upload (38 s), 100,000 uploads (9 s), and 500 cuts or 2,000 open connections (2 ms a `PING` at most).

### Bugs, worst first
1. **A repeated `FINISH` publishes a file that isn't whole, even over the good photo.**
   - Input: send 1,000 bytes of a 2,000-byte photo, and copy the photos folder. Send the rest and `FINISH`, and copy the data folder, as a backup of a running server would. Restore both copies, and upload the photo again with demo/upload.py.
   - Right: `ERR digest`, and the upload starts again. Rule 4 says that a finished upload is whole, and README.md's only exception is a file that was removed.
   - Seen: the caller printed `done`, and `finished/` had a file of 1,000 bytes. Nothing was logged.
   - It needs no backup. Move `incoming/SITE` aside after the first 1,000 bytes, let the caller finish, put the old file back and repeat `FINISH`. That got `OK`, and **replaced the whole photo with the 1,000 bytes.** A file cut to 10 bytes after a `FINISH` had failed to move it was published too.
2. **A slow caller can't upload while a fast one at its site is uploading.**
   - Input: two sample callers of one site, each behind `Gateway("reset", max_age=4)`. One sends 30 MB at `speed=300000`. After 15 s, when the limit is known, the other sends 300 KB at `speed=20000`. Neither speed changes.
   - Right: it's advised parts that it can send before the limit, and finishes. SPEC.md has each caller advised on part sizes and handed over beforehand, and rule 5 says the same.
   - Seen: the advice stayed at about `part=120000`, and each of its connections was cut at 80,000 bytes. After 11 cuts in 67 s it gave up, with nothing committed. Alone, it finished with only a trial's cut. NOTES.md allows a cut in a part that was sized before a link slowed down, but these were all sized afterwards.
3. **A close by the server becomes a cut, and gets limits blamed where there's no gateway.**
   - Input: connect directly, and send 100,000 `BEGIN` lines before reading any reply. (50,000 fitted in the system's buffers.) After 60 s the server drops the connection for not reading. Report it `LOST`, as after any break, and do it all once more.
   - Right: no cuts. Rule 2 says that a deliberate close by the server never counts as one.
   - Seen: two cuts with `how=reset`, and `likeliest=age,bytes,idle`. The whole site was advised `keepalive_ms=26884 max_age_ms=27588 max_bytes=7258212`.
4. **The sample caller gives up if the connection that it lost has been forgotten.**
   - Input: behind `Gateway("reset", max_bytes=20000, max_idle=2)`, suspend one caller in mid-upload with SIGSTOP, as when a laptop is shut. Let another of that site upload 10 MB, which takes over 500 connections. Resume the first.
   - Right: it reconnects and finishes, as after any other cut.
   - Seen: it printed `can't upload: missing` and exited with 1, though its upload was still there.
5. **The sample caller counts a shutdown as a cut.**
   - Input: send the server SIGTERM during an upload through `Gateway("reset", speed=200000)`, which has no limit, and start it again.
   - Right: `0 cuts`, since SPEC.md says that deliberate closes never count.
   - Seen: `done, with 1 cuts and 0 handovers`. The server's report rightly had none.

### Gaps for the owner to decide
README.md or NOTES.md names each of these. All but the first were tried, and they did as described.
- Tokens and photos cross the guest network unencrypted.
- If a file is removed after its digest matched and before it's moved, `FINISH` gets `OK` with no photo. `BEGIN` then says `gaps=none`, so sending it again doesn't mend that.
- A late `DELETE`, on a connection that wasn't reported, removes a photo that was deleted and uploaded again unchanged.
- If `--photos` is a mount point and its disk is away, `FINISH` discards confirmed parts, and `DELETE` gets `OK` but leaves the photo.
- Two callers that fall silent in a part at about the same size, as two shut laptops might, get a limit blamed with no `LOST`. A caller that never says `LOST` was reset five times by a real limit, and got no advice.
- A `PING` sent behind a 2 GiB `FINISH` ruled out a true age limit of 1.2 s. A kill in the middle of a part brought back a limit that the part had outlived.
- Bytes are counted as the server sees them. Two connections that each sent 300 `BEGIN`s ahead, through a limit of 50,000 bytes, were recorded as cut at 31,955 and 40,782, so no limit was suspected.

These were seen too, and neither file names them:
- A start with an empty data folder, as from another working folder with `DATA` unset, only logs a warning. A different photo of the same name then replaces a finished one, with no `ERR conflict`.
- If `finished/` is a link to somewhere outside the photos folder, `FINISH` gets `ERR down`.
- Finished photos have mode 0600, so the booking site has to run as the server's user to read them.
