# Notes

## Open questions
None.

## Rules that must always hold
1. A limit is never blamed if a connection from that site has since outlived it. A crash or a failing disk can lose what a connection proved after its last reply, and so bring such a limit back.
2. A deliberate close, by the caller or by the server, never counts as a cut. A caller that quits, however abruptly its socket closes, never makes one unless its site says `LOST`.
3. Each part is committed once, whichever connection carries it.
4. A finished upload is whole: `FINISH` only publishes a file that matches its digest, unless that file is altered during the request. A part that was confirmed is never lost, unless its file is removed.
5. A caller is told to move on before a suspected limit, and not after it, whether or not its requests give their photo's digest. Where a range of age or idleness is wider than a quarter, the advice may lie inside it. This gives way only on a trial, and only for its own kind.
6. A site can't touch another site's uploads or evidence, and only staff see reports or clear breaks. A `CLEAR` only affects the site that it names.
7. Once two of a limit's cuts are on record, waiting for a further `LOST` costs no extra cuts to a caller that follows the advice, so long as that connection doesn't look like a survivor. Rules 1 and 2 come first. So before those two cuts there's no advice, and a caller's other connections can be cut. And a connection that got far enough to rule the limit out lifts the advice until its `LOST` arrives.
8. A request that gives one photo's digest never changes or removes an upload that has another, however requests overlap.
9. While the photos folder is there and the disk works, no missing file or folder inside it keeps a caller from finishing an upload by sending what it's asked for.
10. No trial is granted while another of its kind is running at that site, or while that kind is resting, however requests overlap.
11. A trial's cut never gets another kind of limit blamed.
12. `CLEAR` never removes a cut.
13. Nothing that arrives on a connection after it was reported `LOST` or `CLOSED` brings back a deleted upload.
14. Neither another caller's speed nor a slow moment that has passed keeps a caller's parts from suiting its link. But with a round trip of about a tenth of the age limit or more, a slow moment may keep parts small until the next handover, since a part of one packet is only timed together with its round trip.

## Other rules
- Hearing from a connection again withdraws its cut. But a `LOST` can overtake its connection's last bytes, so if a reset follows them, it's a cut with no second `LOST`. An orderly close needs a second one.
- A break that's reported afterwards keeps the time and measurements from when it was noticed. Its cut has `how=reset` if it was a reset, and otherwise `how=reported`, as does one that's reported first.
- A cleared break is still one of the site's 500 records. It stays cleared after a `CLOSED`.
- To rule a limit out, an unconfirmed reset has to get more than a tenth past the cuts, as a cut must. Short of that, it only raises the suspected range. An orderly close or a silent connection gets no such margin.
- What was survived before the latest two cuts doesn't hold the advice up, as the gateway may have been tightened. So the advice can be well under the range in a `suspect` line, which has to explain the older cuts too.
- The server closes a connection after 30 minutes of silence between requests, or 30 seconds without a `HELLO`. One that breaks before its `HELLO` belongs to no site, and isn't recorded.
- A connection that was already reported `LOST` is still a cut if the server then drops it for not reading.
- "Since" means that the survivor was heard from after the cut connection last was. One from before doesn't count, as the gateway may have changed.
- A connection's progress is saved before each reply and at its end.
- A connection is as old as when the server reads its input. So a request that's sent ahead of a long `FINISH` can clear a true age limit, which takes two more cuts to learn again.
- Bytes are counted in both directions, as the server sees them. So a gateway that drops what it has buffered looks tighter, or erratic, to a caller that sends faster than the server reads.
- A silence counts against an idle limit once the caller is heard from again, even if it came before the `HELLO` or during a wait for a reply. Such a wait doesn't count if anything arrived during it.
- A part is an eighth of what a connection is advised to carry. Behind a limit of under 5,200 bytes, or an age that allows as few, it's smaller, to leave room for its line and the replies. The smallest part may leave no such room if an age allows under about 3,900.
- A connection's speed comes from its own parts, each of which counts twice as much as the one before. Parts that are sent ahead count as one. The next part is at most eight times their weighted total. Until one has been timed, it may be 2 KiB, or four times what whole round trips suggest.
- A link that slows down, or that lets a burst through, can still be cut in a part that was sized before the server could tell.
- The system's TCP keepalive is on, so a gateway that's satisfied by its probes shows no idle limit.
- Only a site's 500 most recently heard connections are kept. Once its cuts are forgotten, the advice is lifted, and a limit that's still there is learned again from new cuts.
- A trial "got" as far as it was last heard, and another connection is heard from "afterwards" if that's after the trial last was, even if the break hadn't been noticed yet.
- A rest's 200 connections count from the trial's own number, even if that leaves a long trial no rest.
- A trial's cut keeps a cut's margin against the other kind. So if a byte trial outlives the suspected age by under a tenth and is then cut, age is suspected again, though only for the earlier cuts.
- A trial that was reported lost is running again once it's heard from, even if another has been granted meanwhile. If it then breaks, that's a new rest, which an earlier `RETEST` doesn't end.
- A trial that the server closes, or that's open when it crashes, has no result unless it had passed. As in rule 1, a crash or a failing disk can lose a pass, a break or the end of a rest that came after its connection's last reply.
- A trial is forgotten with its record once it has ended, and so is its rest. That only cuts a rest short if over 300 older connections are heard from after the trial. One whose socket still looks open by then counts as running until it ends, even if it was reported.
- The name of a site or an upload has up to 128 ASCII letters, digits, dots, dashes and underscores, and doesn't begin with a dot.
- An upload has from 1 byte to 4 GiB, and at most 64 gaps. A part has at most 1 MiB, and a line 512 bytes.
- A site may have 100,000 uploads, of 100 GiB in all. Each counts from its `BEGIN` until its `DELETE`, even if the booking site has moved the finished file away.
- What's refused on a connection that was reported `LOST` or `CLOSED` stays refused for as long as it's open, even if its record is forgotten.
- A `DELETE` or `FINISH` that finds the photos folder gone changes nothing. If it goes in the middle of a `DELETE`, that gets `ERR down` too, but the upload may have to start again.
- A photos folder that's gone for good has to be made again by hand. The server doesn't do that, since a new one would have `FINISH` discard confirmed parts.
- After a part's sync has failed, there's an empty `.NAME` beside its file. The upload's next new part then waits while the file is copied, which needs as much room again.
- Where two parts disagree, the first to be committed stands.
