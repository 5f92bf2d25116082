# Notes

## Open questions
None.

## Rules that must always hold
1. A limit is never blamed if a connection from that site has since outlived it. A crash or a failing disk can lose what a connection proved after its last reply, and so bring such a limit back.
2. A deliberate close, by the caller or by the server, never counts as a cut. A caller that quits, however abruptly its socket closes, never makes one unless its site says `LOST`.
3. Each part is committed once, whichever connection carries it.
4. A finished upload is whole, and a part that was confirmed is never lost, unless its file is removed.
5. A caller is told to move on before a suspected limit, and not after it. Where a range of age or idleness is wider than a quarter, the advice may lie inside it. This gives way only on a trial, and only for its own kind.
6. A site can't touch another site's uploads or evidence, and only staff see reports.
7. Once two of a limit's cuts are on record, waiting for a further `LOST` costs no extra cuts to a caller that follows the advice, so long as that connection doesn't look like a survivor. Rules 1 and 2 come first. So before those two cuts there's no advice, and a caller's other connections can be cut. And a connection that got far enough to rule the limit out lifts the advice until its `LOST` arrives.
8. A request that gives one photo's digest never changes or removes an upload that has another, however requests overlap.
9. While the photos folder is there and the disk works, no missing file or folder inside it keeps a caller from finishing an upload by sending what it's asked for.
10. Giving a photo's digest costs no extra cuts to a caller that follows the advice.
11. No trial is granted while another of its kind is running at that site, or while that kind is resting, however requests overlap.
12. A trial's cut never gets another kind of limit blamed.
13. `CLEAR` never removes a cut.
14. Only staff can clear, and only the site that they name is affected.
15. `FINISH` only publishes a file that matches its digest, unless that file is altered during the request.
16. Nothing that arrives on a connection after it was reported `LOST` or `CLOSED` brings back a deleted upload.
17. Neither a slow moment that has passed nor another caller's speed keeps a caller's parts from suiting its link.

## Other rules
- A cut is a minute's silence within a request, or a connection that's reported `LOST`. Hearing from it again withdraws the cut.
- A `LOST` can overtake its connection's last bytes. So if a reset follows them, it's a cut with no second `LOST`. An orderly close needs a second one.
- A break that's reported afterwards keeps the time and measurements from when it was noticed. Its cut has `how=reset` if it was a reset, and otherwise `how=reported`, as does one that's reported first.
- A reset that's already saved as a cut stays one, whether or not it was reported.
- `CLEAR` only takes a break out of the `break` lines and `connections=`. It's still evidence, as rules 1, 7 and 11 need. So the advice, the `suspect`, `ruled-out` and `trial` lines and the rests don't change, and it's still one of the site's 500 records.
- A `LOST` makes a cut of a cleared break as of any other, and it then counts in `connections=` again. After a `CLOSED` alone it stays cleared.
- Two cuts that agree to within a tenth make a limit.
- To rule a limit out, an unconfirmed reset has to get more than a tenth past the cuts, as a cut must. Short of that, it only raises the suspected range. An orderly close or a silent connection gets no such margin.
- What was survived before the latest two cuts doesn't hold the advice up, as the gateway may have been tightened. So the advice can be well under the range in a `suspect` line, which has to explain the older cuts too.
- The server closes a connection after 30 minutes of silence between requests, or 30 seconds without a `HELLO`. One that breaks before its `HELLO` belongs to no site, and isn't recorded.
- The server drops a caller that reads none of its replies for a minute. That's a deliberate close, unless the connection had already been reported `LOST`.
- "Since" means that the survivor was heard from after the cut connection last was. One from before doesn't count, as the gateway may have changed.
- A connection's progress is saved before each reply and at its end.
- A connection is as old as when the server reads its input. So a request that's sent ahead of a long `FINISH` can clear a true age limit, which takes two more cuts to learn again.
- Limits under a second or under 4 KiB aren't considered. Bytes are counted in both directions, as the server sees them. So a gateway that drops what it has buffered looks tighter, or erratic, to a caller that sends faster than the server reads.
- A silence counts against an idle limit once the caller is heard from again, even if it came before the `HELLO` or during a wait for a reply. Such a wait doesn't count if anything arrived during it.
- A part is an eighth of what a connection is advised to carry. Behind a limit of under 5,200 bytes, or an age that allows as few, it's smaller, to leave room for its line and the replies. It's never advised to be under 256 bytes, so there may be no such room if an age allows under about 3,900.
- A connection's speed comes from its own parts, each of which counts twice as much as the one before. Parts that are sent ahead count as one. The next part is at most eight times their weighted total. Until one has been timed, it may be 2 KiB, or four times what whole round trips suggest.
- A part of one packet is only timed together with its round trip. So if that takes about as long as a part should, a slow moment can keep parts small until the next handover.
- A link that slows down, or that lets a burst through, can still be cut in a part that was sized before the server could tell.
- The system's TCP keepalive is on, so a gateway that's satisfied by its probes shows no idle limit.
- Only a site's 500 most recently heard connections are kept. Once its cuts are forgotten, the advice is lifted, and a limit that's still there is learned again from new cuts.
- A trial "got" as far as it was last heard, and another connection is heard from "afterwards" if that's after the trial last was, even if the break hadn't been noticed yet.
- A rest's 200 connections count from the trial's own number, even if that leaves a long trial no rest.
- A trial's cut keeps a cut's margin against the other kind. So if a byte trial outlives the suspected age by under a tenth and is then cut, age is suspected again, though only for the earlier cuts.
- A trial that was reported lost is running again once it's heard from, even if another has been granted meanwhile. If it then breaks, that's a new rest, which an earlier `RETEST` doesn't end.
- A trial that the server closes, or that's open when it crashes, has no result unless it had passed. As in rule 1, a crash or a failing disk can lose a pass, a break or the end of a rest that came after its connection's last reply.
- A trial is forgotten with its record once it has ended, and so is its rest. That only cuts a rest short if over 300 older connections are heard from after the trial. One whose socket still looks open by then counts as running until it ends, even if it was reported.
- The name of a site or an upload has up to 128 ASCII letters, digits, dots, dashes and underscores, and doesn't begin with a dot.
- An upload has from 1 byte to 4 GiB, and at most 64 gaps. A part has at most 1 MiB, and a line 512 bytes.
- A site may have 100,000 uploads, of 100 GiB in all. Each counts from its `BEGIN` until its `DELETE`, even if the booking site has moved the finished file away.
- A `BEGIN`, `DELETE` or `TRIAL` is refused on a connection that was reported `LOST` or `CLOSED` for as long as it's open, even if its record is forgotten.
- While the photos folder is gone, a `DELETE` or `FINISH` that would get `OK` gets `ERR down`, and changes nothing. If it goes in the middle of a `DELETE`, that gets `ERR down` too, but the upload may have to start again.
- A start makes a photos folder that's gone only if no upload is on record, since a new one would have `FINISH` discard confirmed parts. If it's gone for good, make it by hand.
- After a part's sync has failed, there's an empty `.NAME` beside its file. The upload's next new part then waits while the file is copied, which needs as much room again.
- Where two parts disagree, the first to be committed stands. If the whole file then doesn't match its digest, `FINISH` discards all of its parts.
