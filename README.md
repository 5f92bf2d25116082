# Reconnecting Before the Cut

A TCP server that takes photo uploads from hotels whose guest networks silently cut connections. It works out whether each site's gateway cuts by age, by byte count or by idleness, and tells callers to move to a fresh connection just beforehand. Support staff can see the evidence.

**The connection isn't encrypted.** Tokens and photos cross the guest network in the clear, so anyone who can watch it can read them. A TLS proxy in front of the server would hide how connections end.

## Running it

    stet build
    export TOKEN=$(od -An -N16 -tx1 /dev/urandom | tr -d ' ')
    STAFF=$(od -An -N16 -tx1 /dev/urandom | tr -d ' ')
    SITE_TOKENS=seaview:$TOKEN STAFF_TOKENS=sam:$STAFF tmp/main --listen 127.0.0.1:7070 --photos photos &

Each of the two settings is a list of `name:token` pairs, separated by commas. The records go in the folder that `DATA` names, or else in `data`. Back that up together with the photos. Then, in bash:

    demo/upload.py 127.0.0.1:7070 SPEC.md
    cmp SPEC.md photos/finished/seaview/SPEC.md
    (printf 'HELLO %s\nREPORT seaview\nBYE\n' $STAFF >&3; cat <&3) 3<>/dev/tcp/127.0.0.1/7070

## The protocol

A request is one line, and gets a line that begins with `OK` or `ERR`. Requests may be sent ahead of their replies.

| A site sends | And gets | |
|-|-|-|
| `HELLO token` | `OK connection=7` | This comes first. |
| `BEGIN name size sha256` | `OK gaps=0-500,900-1000` | Starts or resumes an upload. A gap doesn't include its end, and there may be `none`. |
| `PART name offset size sha256`, then the bytes | `OK committed=500 missing=100` | In any order, on any of the site's connections. `committed` counts only the new bytes. |
| `FINISH name` | `OK` | Checks the whole file's digest, and moves it to `finished/SITE/NAME`. It's safe to repeat. |
| `DELETE name` | `OK` | Removes an upload, finished or not. |
| `PING` | `OK` | A keepalive. |
| `LOST 6` | `OK` | Connection 6 broke. Send this after each break, since only a stall is a cut without it. |
| `CLOSED 6` | `OK` | Connection 6 was closed on purpose, though no `BYE` got through. |
| `BYE` | `OK` | Closes on purpose. |

Each reply that leaves the connection open ends with advice:

    part=63000 keepalive_ms=300000 max_age_ms=50400 max_bytes=none handover=no

Send parts of at most `part` bytes, and a `PING` after being quiet for `keepalive_ms`. Open a successor once the connection reaches `max_age_ms` or `max_bytes`, which is when replies say `handover=now`. The old one can finish its part meanwhile, and then say `BYE`.

The server can't tell a gateway's reset from a caller that quit. So a reset, or an orderly close with no `BYE`, is a cut only if the site reports that connection `LOST`, before or after the server notices. Until then it's an unconfirmed break, which supports no limit, though how far it got can rule one out. **A caller that never says `LOST` teaches the server only by its stalls,** which are a minute's silence within a request.

src/rejection.stet explains each `ERR`. The server closes the connection after `ERR bad`, `ERR denied` and `ERR down`, and after sending `BYE full`, `BYE silent` or `BYE shutdown`.

Staff also begin with `HELLO`, and then send `SITES`, `REPORT site` or `BYE`. A report looks like this:

    OK lines=8
    site seaview connections=4 open=1 cuts=2 likeliest=age
    advice part=254000 keepalive_ms=300000 max_age_ms=50800 max_bytes=none
    suspect age_ms=61000..66000 cuts=1,2
    ruled-out bytes=501500 cut=1 survivor=3 reached=2000000
    ruled-out bytes=501500 cut=2 survivor=3 reached=2000000
    cut 1 at=… how=stalled while=sending age_ms=60000 bytes=500000 idle_ms=60000
    cut 2 at=… how=stalled while=sending age_ms=61000 bytes=500000 idle_ms=60000
    break 4 at=… how=reset while=quiet age_ms=9000 bytes=100000 idle_ms=20

Either age or bytes could explain these two cuts, but connection 3 has since carried far more. A cut's age and bytes are from when it was last heard, and its idle time runs from then until the break was noticed.

Unconfirmed breaks come last, in order of connection number, and aren't in `cuts=`. Their `how` is `reset` or `closed`. `LOST` turns such a line into a `cut` line, and `CLOSED` removes it.

At a steady speed, age and bytes are both suspected, and the advice obeys both. To tell them apart, keep one extra connection open with `PING`s: it either outlives the age, or is cut with few bytes.

## What's proved

- From the records that it's given, the server blames a limit only for cuts, and never if a connection has outlived it since any of them. Measuring connections, keeping the records and printing the report are only tested.
- Once a close is recorded as deliberate, nothing makes it a cut, and the caller's word that it closed a connection withdraws one. That each way of closing is recognized is only tested.
- A connection is newly saved as a cut only if it stalled or was reported lost, so a reset, an orderly close or a shutdown is never one by itself. In a connection's record, that report turns an unconfirmed break into a cut, as it was first noticed. That such a report comes only from the site's `LOST`, and reaches the right record, is only tested.
- The advice stays short of every suspected limit, and always allows some progress. For bytes, that includes one more part. For age and idleness, it's under the whole suspected range if that's no wider than a quarter, and otherwise at most four fifths of its top. Putting the advice in replies, and sizing parts by the caller's speed, are only tested.
- In an upload's record, each byte is committed once however parts overlap, and a part commits all that's new in it. A part is saved as committed only after a sync of the file. Writing the bytes to the right place, and the lock that connections take turns at, are only tested.
- An upload is published only if its record has no gaps and has been matched with a digest. Hashing the file is only tested.

The rest is only tested too: that true limits are found, that a caller who follows the advice stops being cut, who may do what, and that confirmed parts survive crashes, power losses and disk faults. The scripts in test/ use real sockets and gateways, and slow/largest.py sends 4 GiB. They and the demo need Python 3.11.
