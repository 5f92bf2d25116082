# Notes

## Open questions
- **Should rule 7 give way to rules 1 and 2?** It does in two cases, for a caller with several connections. There's no advice until two losses are reported, so its other connections can be cut meanwhile. And a connection that was cut silently or by an orderly close looks like a survivor until its `LOST` arrives, so if it got further than the reported cuts allow, the advice is lifted until then. A reset's margin, below, would mend that for orderly closes, but a caller that quit would then clear fewer limits.
- **May the advice lie inside a suspected range?** Rule 5 is taken to allow that for a range of age or idleness that's wider than a quarter, as it is when cuts are noticed late. Staying under all of it would often mean a `PING` every 800 ms. The price is more cuts while the range narrows, and README.md says how many.
- **Does a `LOST` still count once its connection has been heard from again?** That withdraws the cut, but a `LOST` can overtake a connection's last bytes. So if a reset follows, it's a cut with no second `LOST`. An orderly close needs a second one.
- **How far must an unconfirmed reset get to rule a limit out?** More than a tenth past the cuts, as a cut must. It may be that limit's next cut, and lifting the advice until its `LOST` arrives would get other connections cut. Short of that, it only raises the suspected range. An orderly close gets no such margin.
- **Should a request say which version of an upload it means?** It has only the name. A `DELETE` that was held up in the network is refused once its connection has been reported `LOST` or `CLOSED`, for as long as that record is kept. Without that report, it removes whatever has the name by then. A late `PART` can land in a replacement, whose `FINISH` then gets `ERR digest` and discards all of its parts. A digest in each request would mend both, but change the protocol.
- **How old is a connection when its input has had to wait?** It's taken to be as old as when the server reads that input, which keeps rule 1. So a request that's sent ahead of a long `FINISH` can clear a true age limit, which takes two more cuts to learn again.
- **Should the server mend its folders?** If a file with no gaps is removed from `incoming/`, `FINISH` gets `ERR down` until the upload is deleted, or `OK` with no file if its digest had already matched. If `finished/SITE` is removed, `FINISH` gets `ERR down` until a restart.

## Rules that must always hold
1. A limit is never blamed if a connection from that site has since outlived it.
2. A deliberate close, by the caller or by the server, never counts as a cut. A caller that quits, however abruptly its socket closes, never makes one unless its site says `LOST`.
3. Each part is committed once, whichever connection carries it.
4. A finished upload is whole, and a part that was confirmed is never lost.
5. A caller is told to move on before a suspected limit, and not after it.
6. A site can't touch another site's uploads or evidence, and only staff see reports.
7. Waiting for a `LOST` costs no extra cuts to a caller that reports its losses and follows the advice.

## Other rules
- A cut is a minute's silence within a request, or a connection that's reported `LOST`. Hearing from it again withdraws the cut.
- A break that's reported afterwards keeps the time and measurements from when it was noticed. Its cut has `how=reset` if it was a reset, and otherwise `how=reported`, as does one that's reported first.
- A reset that's already saved as a cut stays one, whether or not it was reported.
- Two cuts that agree to within a tenth make a limit.
- What was survived before the latest two cuts doesn't hold the advice up, as the gateway may have been tightened. So the advice can be well under the range in a `suspect` line, which has to explain the older cuts too.
- The server closes a connection after 30 minutes of silence between requests, or 30 seconds without a `HELLO`. One that breaks before its `HELLO` belongs to no site, and isn't recorded.
- "Since" means that the survivor was heard from after the cut connection last was. One from before doesn't count, as the gateway may have changed.
- A connection's progress is saved before each reply and at its end. A crash or a failing disk can lose what it proved after its last reply.
- Limits under a second or under 4 KiB aren't considered. Bytes are counted in both directions, as the server sees them. So a gateway that drops what it has buffered looks tighter, or erratic, to a caller that sends faster than the server reads.
- A silence counts against an idle limit once the caller is heard from again, even if it came before the `HELLO` or during a wait for a reply. Such a wait doesn't count if anything arrived during it.
- A site's speed is that of its latest connection with 4 KiB whose arrival could be timed, or else 32,000 bytes a second. A link that slows down can still be cut in a part that was sized before.
- The system's TCP keepalive is on, so a gateway that's satisfied by its probes shows no idle limit.
- Only a site's 500 most recently heard connections are kept. Once its cuts are forgotten, the advice is lifted, and a limit that's still there is learned again from new cuts.
- The name of a site or an upload has up to 128 ASCII letters, digits, dots, dashes and underscores, and doesn't begin with a dot.
- An upload has from 1 byte to 4 GiB, and at most 64 gaps. A part has at most 1 MiB, and a line 512 bytes.
- A site may have 100,000 uploads, of 100 GiB in all. Each counts from its `BEGIN` until its `DELETE`, even if the booking site has moved the finished file away.
- Where two parts disagree, the first to be committed stands. If the whole file then doesn't match its digest, `FINISH` discards all of its parts.
