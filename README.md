# Reconnecting Before the Cut

This is a TCP server that takes photo uploads from hotels, for a booking site. A hotel's guest network may silently cut a connection that's too old, has carried too much or has been idle for too long. The server works out which of those limits each hotel has, and tells its callers to move to a fresh connection just beforehand. Uploads finish whole, and support staff can see the evidence for each suspected limit.

Below, a *site* is one hotel, and a *caller* is a program that uploads for it. demo/upload.py is a sample caller.

**The connection isn't encrypted.** Tokens and photos cross the guest network in the clear, so anyone who can watch it can read them. A TLS proxy in front of the server would hide how connections end.

## Running it

You need Stet, bash and Python 3.11 or later. Run this from the project's folder. It builds and starts the server, uploads SPEC.md in place of a photo, prints the site's report and stops the server.

    stet build
    export TOKEN=$(od -An -N16 -tx1 /dev/urandom | tr -d ' ')
    STAFF=$(od -An -N16 -tx1 /dev/urandom | tr -d ' ')
    export SITE_TOKENS=seaview:$TOKEN STAFF_TOKENS=sam:$STAFF
    coproc tmp/main --listen 127.0.0.1:7070 --photos photos
    head -n 1 <&"${COPROC[0]}"  # Waits until the server says that it's listening.

    demo/upload.py 127.0.0.1:7070 SPEC.md
    cmp SPEC.md photos/finished/seaview/SPEC.md
    (printf 'HELLO %s\nREPORT seaview\nBYE\n' $STAFF >&3; cat <&3) 3<>/dev/tcp/127.0.0.1/7070
    kill $COPROC_PID

`SITE_TOKENS` and `STAFF_TOKENS` are each a list of `name:token` pairs, separated by commas. The server keeps its records in the folder that `DATA` names, or else in `data`. Back that up together with the photos.

## The photos folder

An upload is assembled in `incoming/SITE/NAME`, and moves to `finished/SITE/NAME`. The booking site may move finished files or their folders away at any time. A missing folder inside the photos folder is made again when it's needed, and a repeated `FINISH` of a collected photo gets `OK`.

A repeated `FINISH` checks any file that's waiting in `incoming/`, as one may be after a backup is restored, and discards it if it doesn't match. If the whole photo is in `finished/`, that stays and the reply is `OK`. Otherwise the reply is `ERR digest`, and the upload starts again.

If an upload's file is removed from `incoming/`, its `FINISH` gets `ERR digest` and it starts again. **But once its digest has matched, `FINISH` gets `OK` even if the file was removed before it was moved,** since the server can't tell that from its being collected.

If the photos folder itself is gone, as when its disk is away, it isn't made again, even by a restart, unless no upload is on record. Requests that have to write or check a file get `ERR down`, and no parts are discarded. So does any `DELETE` or `FINISH` that would get `OK`. So name a folder on that disk, and not its mount point, which would still be there.

## The protocol

A request is one line, and gets a line that begins with `OK` or `ERR`. Requests may be sent ahead of their replies.

| A site sends | And gets | What it does |
|-|-|-|
| `HELLO token` | `OK connection=7` | This comes first. It adds `trials=age,bytes` for any that are due. |
| `BEGIN name size sha256` | `OK gaps=0-500,900-1000` | Starts or resumes an upload. A gap doesn't include its end, and there may be `none`. It gets `ERR abandoned` on a connection that was reported `LOST` or `CLOSED`. |
| `PART name offset size sha256 [photo]`, then the bytes | `OK committed=500 missing=100` | Parts may come in any order, on any of the site's connections. `committed` counts only the new bytes. |
| `FINISH name [photo]` | `OK` | Checks the whole file's digest, and moves it to `finished/SITE/NAME`. It's safe to repeat. |
| `DELETE name [photo]` | `OK` | Removes an upload, finished or not. It gets `ERR abandoned` where `BEGIN` does. |
| `PING` | `OK` | Keeps the connection alive. |
| `LOST 6` | `OK` | Connection 6 broke. Send this after each break, since only a stall is a cut without it. |
| `CLOSED 6` | `OK` | Connection 6 was closed on purpose, though no `BYE` got through. |
| `TRIAL kind` | `OK target=66001` | Offers this connection to go past the suspected limit on `age` or `bytes`. |
| `BYE` | `OK` | Closes on purpose. |

`photo` is the whole file's digest, as given to `BEGIN`. Always send it, as the sample caller does, since a request that's held up can arrive after its photo has been replaced. If the upload of that name has another digest, the reply is `ERR conflict` and nothing changes. Only `ERR bad`, `ERR abandoned`, a part's own `ERR digest` and `ERR missing` come before that. **It can't protect against a request that leaves the digest out, or protect a photo that's deleted and uploaded again unchanged.** In either case a late `DELETE` can still remove the new upload.

After `ERR digest` to a `FINISH`, the upload starts again from nothing. The sample caller sends the photo once more before it gives up.

Each reply that leaves the connection open ends with advice:

    part=63000 keepalive_ms=300000 max_age_ms=50400 max_bytes=none handover=no

Send parts of at most `part` bytes, and a `PING` after being quiet for `keepalive_ms`. Open a successor once the connection reaches `max_age_ms` or `max_bytes`, which is when replies say `handover=now`. The old one can finish its part meanwhile, and then say `BYE`.

Behind an age limit, each connection's parts are sized by its own recent speed. **A new connection starts at the smallest part, 256 bytes,** which is also what a report shows. On a fast link each part is then about eight times the last, until they suit it, so use the `part` of the latest reply.

The slowest link that this serves carries about 1,000 bytes within the age limit, which is 500 bytes a second if that's 2 s, or 17 if it's a minute. One that carries under about 3,500 can be cut in each connection's second part, of up to 2 KiB, but keeps its first and so still finishes.

The server can't tell a gateway's reset from a caller that quit. So a reset, or an orderly close with no `BYE`, is a cut only if the site reports that connection `LOST`, before or after the server notices. Until then it's an unconfirmed break, which supports no limit, though how far it got can rule one out. **A caller that never says `LOST` teaches the server only by its stalls,** which are a minute's silence within a request.

src/rejection.stet explains each `ERR`. The server closes the connection after `ERR bad`, `ERR denied` and `ERR down`, and after sending `BYE full`, `BYE silent` or `BYE shutdown`. It also drops a caller whose unread replies have held it up for a minute. That gives no `break` line, and a later `LOST` makes no cut.

## The report

Staff also begin with `HELLO`, and then send `SITES`, `REPORT site`, `CLEAR site`, `RETEST site` or `BYE`. A report looks like this:

    OK lines=8
    site seaview connections=4 open=1 cuts=2 likeliest=age
    advice part=256 keepalive_ms=300000 max_age_ms=50800 max_bytes=none
    suspect age_ms=61000..66000 cuts=1,2
    ruled-out bytes=501500 cut=1 survivor=3 reached=2000000
    ruled-out bytes=501500 cut=2 survivor=3 reached=2000000
    cut 1 at=… how=stalled while=sending age_ms=60000 bytes=500000 idle_ms=60000
    cut 2 at=… how=stalled while=sending age_ms=61000 bytes=500000 idle_ms=60000
    break 4 at=… how=reset while=quiet age_ms=9000 bytes=100000 idle_ms=20

Either age or bytes could explain these two cuts, but connection 3 has since carried far more. A cut's age and bytes are from when it was last heard, and its idle time runs from then until the break was noticed.

Unconfirmed breaks come last, in order of connection number, and aren't in `cuts=`. Their `how` is `reset` or `closed`. `LOST` turns such a line into a `cut` line, and `CLOSED` removes it.

`CLEAR site` clears the site's unconfirmed breaks that the server has noticed so far. It gets `OK cleared=N`, where N may be 0, or `ERR missing` for an unknown site. A cleared break has no `break` line and isn't in `connections=`, even after a restart. Cuts, uploads and connections that are still open are left alone.

**A cleared break is still evidence,** so `CLEAR` changes no advice and ends no rest. The report can still name it as a `survivor` or in a `trial` line, and a later `LOST` makes it a cut, which is listed and counted like any other.

## Trials

At a steady speed, age and bytes are both suspected, and a caller that obeys both never finds out which is real. A trial is a connection that's sent past one of them.

A kind is due if it has a `suspect` line, no trial of it is running, and it isn't resting. `TRIAL` gets `ERR undue` otherwise, and also on a connection that's already a trial or was reported `LOST` or `CLOSED`. The target is one more than the top of that kind's tightest range. From then on it's that connection's `max_age_ms` or `max_bytes`, and an age trial's `keepalive_ms` is at most a twentieth of it. The rest of its advice is as usual, and it may send any request.

A trial has `passed` once it's heard from at or past its target. Short of that, it's `running` while open, it `broke` if it's a cut or an unconfirmed break, and it has no result if it was closed on purpose. How far it got rules limits out as usual, but its cut supports only its own kind. Each trial with a result has a line in the report, just before the cuts:

    trial 4 kind=age target=66001 result=broke

While a trial's result is `broke`, its kind rests until one of these:
- The site opens the connection numbered 200 higher than the trial.
- Another of its connections is heard from afterwards, more than a tenth further in that kind.
- Staff send `RETEST site`, as when a gateway has been replaced. That ends the rests that have begun, and keeps all evidence.

The sample caller takes the trials that it's offered. A byte trial carries parts as usual, and an age trial is a spare connection that only pings. When one breaks, the caller reports it `LOST` and prints `trial cut`, and doesn't count it as a cut. Once the uploads are done the spare says `BYE`, and it's reported `CLOSED` if that isn't answered within 2 seconds.

## Known limits

**Long round trips cost time, and can cost cuts.** Behind an age limit, each connection spends its first few round trips growing its parts. With a round trip of 200 ms and an age limit of 4 s, one run had 2 cuts in 25 connections. With 600 ms and 30 s, it had none.

The server has these other limits:
- A silence within a part suggests no idle limit if the connection then ends in an orderly close.
- A `DELETE`, or a `FINISH` that gets `ERR digest`, removes whatever has that name in `finished/SITE`, even if that upload didn't put it there.
- If the server starts with an empty data folder, a finished photo can be replaced by another of the same name.
- If `finished/` is a link to somewhere outside the photos folder, `FINISH` gets `ERR down`.
- Photos have mode 0600, so the booking site has to run as the server's user to read them.
- One site can hold every connection. Other sites and staff then get `BYE full`.

The sample caller has some of its own:
- **It doesn't check file names.** A name with a space stops the whole collection, and one with line breaks can send other requests, even a `DELETE`.
- It gives up if the server has forgotten the connection that it lost.
- It doesn't ping while it hashes a file or waits for `FINISH`, so it can be cut then.
- It counts a shutdown of the server in its own tally of cuts, though the server's report doesn't.

## What's proved

`stet prove` proves the statements in this section for every input. The proofs take the store's own code on trust, and they rely on the jobs in the next section, which are only tested. So a *cut* here is one that's on record, whether or not a gateway made it.

A limit *explains* a cut if the connection could have broken there, to within a tenth, and no connection has since outlived the limit or ruled that cut out. Limits under a second or 4 KiB explain nothing, and a trial's cut is only explained by a limit of its own kind. src/blame.stet says that exactly.

**Blaming a limit**
- A limit is only blamed for two or more cuts that it explains. So it's never blamed if a connection has outlived it since any of them.
- Whenever a limit explains two cuts, it or a tighter one is suspected, and every suspect gets a line in the report.
- Advice and reports are worked out from all of the site's saved and open connections. Each counts once, with its latest reading.
- A site's records are forgotten stalest first, so a cut never outlasts the survivor that rules it out.
- An unconfirmed reset that stayed within a limit takes none of that limit's cuts away. So the advice stays under the limit while the `LOST` is on its way.

**Advice**
- Apart from a trial, a caller is only moved on, or told to ping more often, for a limit that explains two cuts. It's then held to four fifths of that limit.
- Apart from a trial, a caller is never advised an age or a keepalive under 800 ms. No part is advised to be under 256 bytes.
- The advice stays short of every suspected limit, except on a trial of that limit's kind.
  - For bytes, it leaves room for one more part and a further 520 bytes.
  - For age and idleness, it's at most four fifths of the top of the suspected range. If the top is at most a quarter above the bottom, it's under the whole range.
- The advice gets under a limit once that limit explains enough cuts, whatever other cuts the site has had.
  - For bytes, two cuts are enough.
  - For age and idleness, two are enough if one of them was noticed within a third past the limit. Five are enough if one was noticed by twice the limit, and each further multiple takes four or five more.
- Behind an age limit, a connection with no measured part is advised 256 bytes. A larger part is at most what its own measured speed carries in an eighth of the advised age. Unless bytes are suspected too, it's within 260 bytes of that, or is 1 MiB.

**Trials**
- A kind is due exactly when it's suspected and no trial of it is running or resting.
- A connection only becomes a trial by asking for a kind that's due, and its target is just past the tightest suspect.
- A trial gets the usual advice, except for its own limit and an age trial's keepalives.
- A cut that's on record as a trial's is never among the cuts behind a limit of another kind.
- Only staff can ask for a `RETEST`, and it changes no connection's record.

**Cuts and closes**
- While a close is on record as deliberate, nothing makes it a cut. The caller's word that it closed a connection withdraws a cut.
- A connection is newly saved as a cut only if it stalled or was reported lost. So a reset, an orderly close or a shutdown is never one by itself.
- A connection is only reported lost when a caller of its own site has sent `LOST` with its number.
- A `LOST` that gets `OK` has been applied to that record, and turns an unconfirmed break into a cut as it was first noticed. It changes no other record, though the stalest may be forgotten.
- Only staff can clear, and only the site that their `CLEAR` names. Clearing marks each of its unconfirmed breaks, never marks a cut, and changes nothing else in any record. All of these statements hold for a cleared break too.

**Uploads**
- In an upload's record, each byte is committed once however parts overlap, and a part commits all that's new in it.
- Only those new pieces are written, each at its own offset. A part is saved as committed only after a sync.
- A `PART`, `FINISH` or `DELETE` that gives a photo's digest only touches an upload's record or file after finding that digest in the record.
- A connection that's marked as abandoned never begins or deletes an upload.
- `FINISH` only publishes a file if its record has no gaps and that same request has found the file to match its digest. That doesn't stop a file that's altered during the request, and a repeated `FINISH` can succeed with no file at all.

**Who may do what**
- A caller is served as the site that its token was found to belong to, and only staff get reports.
- A caller's history and uploads are looked up and changed under its own site's name. Such a change leaves every other site's records, uploads and quota alone.

## What's only tested

`stet test --scripts` runs the tests. Those in src/scenes/ run the whole server on a simulated network, disk and clock, and the scripts in test/ use real sockets and gateways. Two more scripts are run by hand: slow/largest.py sends 4 GiB, and slow/not_reading.py waits for callers to be dropped.

Nothing in this list is proved.

**Throughout**
- Requests are read, tokens are checked, and replies and reports are worded as this page says.
- The rules hold when requests overlap, as when two ask for a trial, or a photo is replaced during a request.
- Confirmed parts, evidence, rests and cleared breaks are kept through restarts, crashes and disk faults. A part isn't assured if a sync fails and the server can't note that, as when it's killed in the same instant.

**Connections and advice**
- Connections are measured correctly, and the server recognizes how each one ended. That includes telling a reset from its own dropping of a caller that doesn't read.
- A part can be sent before an age limit. That depends on measuring the connection's speed, and so does how soon its parts grow again after a slow moment.
- A part's line and the replies around it fit in the 520 bytes that the advice leaves for them.
- In random runs, a caller that obeys and takes no trials is cut at most twice by a limit on bytes. By a limit on time, it's cut at most 8 times, plus 5 for each multiple of the limit that it takes to notice a cut. That starts again when the cuts are forgotten, after 500 connections.
- Waiting for a `LOST` costs a caller no extra cuts, apart from the cases in rule 7 of NOTES.md.

**Trials and clearing**
- A connection that was reported `LOST` or `CLOSED` can't become a trial.
- A connection stays marked as a trial from its grant to its cut.
- A `RETEST` ends just the rests that have begun.
- Every `CLEAR` is carried out and counted correctly, and the report then leaves those breaks out.

**Uploads and sites**
- No new piece of a part is left unwritten or unrecorded, and files are hashed correctly.
- A `LOST` or `CLOSED` marks its connection as abandoned for as long as it's open.
- A whole photo is kept when a stale file turns up, and uploads carry on after a file or folder goes missing.
- Each site's files have folders of their own, and its replies are the same whatever another site does. Sites do share the disk, the memory and the server's time.
