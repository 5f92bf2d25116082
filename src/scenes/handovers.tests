// A caller is told to move on, or to ping, before a suspected limit (rule 5 of NOTES.md).
import server/scenarios { checkpoint, read_file_bytes, set_disk_fault, wait, write_bytes }
import ./support/callers { begin, finish, hello, send }
import ./support/draws { Tenths }
import ./support/gateway { Gateway, open_wire }
import ./support/histories { cut_together, with_age_limit }
import ./support/replies { field, line_of, number }
import ./support/requests { digest_of, filler, hello_request, part_line, part_request, photo }
import ./support/server { finished_path, with_server }
import ./support/sockets { ask, connect, read_reply }
import ./support/staff { report_on }

with scenarios

test "after two cuts at one age, that site alone is told to hand over beforehand" {
  with_age_limit(20s, () => {
    expect 16_000 < number(hello("c"), "max_age_ms") < 17_000
    expect field(hello("other", "alpine"), "max_age_ms") == "none"

    wait(16s)
    expect field(send("c", "PING"), "handover") == "no"
    wait(1s)
    expect field(send("c", "PING"), "handover") == "now"
    expect field(send("other", "PING"), "handover") == "no"
  })
}

test "a reply that's slow in coming says to hand over if that has fallen due meanwhile" {
  with_age_limit(20s, () => {
    expect number(hello("c"), "max_age_ms") < 17_000
    wait(15s)
    set_disk_fault(:slow(3s))
    expect field(send("c", "PING"), "handover") == "now"
  })
}

type Burst = Int where 1 <= it <= 60

test "each reply says to hand over just if its connection has by then reached what it advises" (
  pause: Tenths,
  disk_delay: Tenths,
  pings: Burst,
) {
  with_server(() => {
    for name in ["a", "b"] {
      _ = hello(name)
      wait(8s)
      _ = write_bytes(name, part_request(0, filler(9_000))[..4_200], 100ms)
    }

    _ = hello("reporter")
    for id in 1..=2 { _ = send("reporter", "LOST {id}") }
    opened_at = checkpoint().at
    socket = connect()
    welcome = ask(socket, hello_request)
    wait(pause * 100ms)
    set_disk_fault(:slow(disk_delay * 100ms / pings))
    var bytes = hello_request.size + welcome.size + 5 * pings
    expect Net.write(socket, "PING\n".repeat(pings)) is :sent
    for _ in 0..pings {
      reply = read_reply(socket)
      overdue_ms =
        checkpoint().at - opened_at - (field(reply, "max_age_ms").to_int() else 1_000_000)
      excess = bytes - (field(reply, "max_bytes").to_int() else 1_000_000)

      // The caller's reckoning is off by a trip across the network.
      if overdue_ms > 200 or excess >= 0 { expect field(reply, "handover") == "now" }
      if overdue_ms < 0 and excess < 0 { expect field(reply, "handover") == "no" }
      bytes += reply.size
    }
  })
}

test "the advice leaves room for a part's whole line, however late before a handover it begins" {
  with_server(() => {
    cut_size = each(3_980, 4_400, 4_800, 5_200, 10_000)
    cut_together([cut_size, cut_size], :resets)
    _ = hello("reporter")
    for id in 1..=2 { _ = send("reporter", "LOST {id}") }
    limit = number(line_of(report_on(), "cut 1 "), "bytes")
    (name, digest) = ("n".repeat(each(5, 64, 128)), digest_of(photo))
    _ = send("reporter", "BEGIN {name} 4294967296 {digest}")

    // The last request that isn't told to hand over ends one byte short of the advice.
    socket = connect()
    welcome = ask(socket, hello_request)
    var carried = hello_request.size + welcome.size, reply = welcome
    while carried < number(welcome, "max_bytes") {
      room = number(welcome, "max_bytes") - 1 - carried
      ping = "PING\n".pad_start(if room > 400 { 200 } else { room })
      reply = ask(socket, ping)
      carried += ping.size + reply.size
    }

    expect field(reply, "handover") == "no"
    contents = filler(number(reply, "part"))
    line = "PART {name} 100000 {contents.size} {digest_of(contents)} {digest}\r\n"
    reply = ask(socket, concat([line, contents]))
    expect reply.starts_with("OK committed={contents.size} ") and field(reply, "handover") == "now"
    carried += line.size + contents.size + reply.size + "BYE\r\nOK\n".size
    expect carried <= limit
  })
}

// ## Whole runs through a gateway

test "a caller that follows the advice is cut twice, and then never again" {
  with_server(() => {
    (gateway, kind) = each(
      (Gateway { max_age_ms: 4_000 }, "age"),
      (Gateway { max_age_ms: 8_000 }, "age"),
      (Gateway { max_bytes: 30_000 }, "bytes"),
    )
    contents = List.filled_by(200_000, i => u8(i % 251))
    var wire = open_wire(1), sent = 0, cuts = 0, cut_age_ms = 0, cut_bytes = 0
    _ = begin("1", contents)
    while sent < contents.size {
      size = min(number(wire.advice, "part"), contents.size - sent)
      body = contents[sent..sent + size]
      if not wire.carry(gateway, concat([part_line(sent, body), body])) {
        cuts += 1
        expect cuts <= 2
        cut_age_ms = checkpoint().at - wire.opened_at
        cut_bytes = wire.bytes
        wire = open_wire(wire.id + 1)
        wire.advice = send("{wire.id}", "LOST {wire.id - 1}")
        continue
      }

      sent += number(wire.advice, "committed")
      if field(wire.advice, "handover") == "now" {
        // It comes just before the age or the size of the cuts, and not needlessly early.
        age_ms = checkpoint().at - wire.opened_at
        expect age_ms > cut_age_ms * 3 / 4 or wire.bytes > cut_bytes * 3 / 4
        wire = open_wire(wire.id + 1)
        expect send("{wire.id - 1}", "BYE") == "OK"
      }
    }

    expect finish("{wire.id}").starts_with("OK")
    expect read_file_bytes(finished_path) == contents
    expect cuts == 2
    report = report_on()
    expect number(report, "cuts") == 2

    // A handover takes a tenth of the shortest limit here, so its BYE may really outlive the cuts.
    if gateway.max_age_ms > 4_000 { expect field(report, "likeliest").contains(kind) }
  })
}

test "a caller is cut for being idle until the advised keepalives stop that" {
  with_server(() => {
    (limit_ms, most_cuts) = each((20_000, 6), (120_000, 3))
    hands_over = each(false, true)
    var wire = open_wire(1), cuts = 0, pings_since_cut = 0
    while pings_since_cut < 20 {
      pause_ms = number(wire.advice, "keepalive_ms")
      wait(pause_ms * 1ms)
      if pause_ms > limit_ms {
        (cuts, pings_since_cut) = (cuts + 1, 0)
        expect cuts <= most_cuts
        wait(10s)  // The PING is dropped, and the caller gives up on its reply.
        wire = open_wire(wire.id + 1)
        wire.advice = send("{wire.id}", "LOST {wire.id - 1}")
        continue
      }

      wire.advice = send("{wire.id}", "PING")
      pings_since_cut += 1
      if hands_over and field(wire.advice, "handover") == "now" {
        wire = open_wire(wire.id + 1)
        expect send("{wire.id - 1}", "BYE") == "OK"
      }
    }

    expect limit_ms / 2 < number(wire.advice, "keepalive_ms") < limit_ms
    report = report_on()
    expect cuts >= 2 and number(report, "cuts") == cuts
    suspect = line_of(report, "suspect idle_ms=")
    bounds = field(suspect, "idle_ms").split_text("..").filter_map(it => it.to_int())
    expect bounds[0] <= limit_ms <= bounds[1] and field(suspect, "cuts").count(",") + 1 == cuts

    // Age explains the same cuts, until a connection that's kept alive outlives it.
    if not hands_over {
      expect field(report, "likeliest") == "idle" and field(wire.advice, "max_age_ms") == "none"
    }
  })
}
