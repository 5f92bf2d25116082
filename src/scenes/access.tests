// Signing in, and who may do what (rule 6 of NOTES.md).
import tasks
import server/scenarios { close, run_command, write_bytes }
import /src/main
import ./support/callers { begin, finish, hello, send, send_part, upload_whole, with_upload }
import ./support/draws { SmallId }
import ./support/replies { number, usual_advice, without_advice }
import ./support/requests { filler, large_photo, part_request, photo }
import ./support/server { is_on_disk, published, restart_after, with_server }
import ./support/staff { report_on, retest }

with scenarios

// ## Signing in

test "each site's connections are numbered, and no number is used again after a power loss" {
  with_server(() => {
    expect hello("a").starts_with("OK connection=1")
    expect hello("b", "alpine").starts_with("OK connection=1")
    restart_after(:power_loss)
    expect hello("c").starts_with("OK connection=2")
  })
}

test "connections that open at once get different numbers" {
  with_server(() => {
    replies = simulate(only: [], () => tasks.map_index(3, i => hello("caller-{i}")))
    for i, reply in replies.sorted() { expect reply.starts_with("OK connection={i + 1}") }
  })
}

test "a connection is closed unless it begins with a known token" {
  with_server(() => {
    (request, expected) = each(("HELLO guess\n", "ERR denied\n"), ("PING\n", "ERR bad\n"))
    reply = write_bytes("stranger", request, 1s)
    expect reply.bytes() == expected.bytes and reply.is_closed()
  })
}

test "a stranger has 30 s to say HELLO, however it spreads out its bytes" {
  with_server(() => {
    (packet, packets) = each(("", 1), ("H", 1), ("H", 2), ("H", 29))
    for _ in 0..packets {
      expect not write_bytes("stranger", packet, 29s / packets).is_closed()
    }

    reply = write_bytes("stranger", "", 3s)
    expect reply.bytes() == "BYE silent\n" and reply.is_closed()
  })
}

test "the server won't start with a token that staff share, or a site that can't name a folder" {
  (site, message) = each(
    ("seaview:staff-0123456789abcdef", "a site and staff have the same token"),
    (".h:seaview-0123456789abcdef", "a name in SITE_TOKENS can't be used as a folder's name"),
  )
  scenarios.run(
    main.main,
    autostart: false,
    settings: ["SITE_TOKENS={site}", "STAFF_TOKENS=sam:staff-0123456789abcdef"],
    () => {
      run = run_command("--listen 127.0.0.1:8090 --photos photos")
      expect run.exit_code == 2 and run.stderr.contains(message)
      expect run.stdout == "" and not is_on_disk("photos")
    },
  )
}

// ## Staff

test "only staff see reports" {
  with_server(() => {
    _ = hello("site")
    expect send("site", each("SITES", "REPORT seaview")) == "ERR bad"

    _ = hello("sam", "staff")
    expect send("sam", "SITES").lines() == [
      "OK lines=2",
      "site alpine connections=0 open=0 cuts=0 likeliest=none",
      "site seaview connections=1 open=0 cuts=0 likeliest=none",
    ]
    expect send("sam", "REPORT nowhere") == "ERR missing"
    expect send("sam", "LOST 1") == "ERR bad"
  })
}

test "only staff can ask for a retest, and only of a known site" {
  with_server(() => {
    _ = hello("site")
    expect send("site", "RETEST seaview") == "ERR bad"
    expect retest("seaview") == "OK" and retest("nowhere") == "ERR missing"
  })
}

// ## Sites are kept apart

test "a site can speak only of its own earlier connections" {
  with_server(() => {
    command = each("LOST", "CLOSED")
    for name in ["a", "b"] { _ = hello(name) }
    _ = hello("other", "alpine")
    expect send("other", "{command} 2") == "ERR missing {usual_advice}"
    expect send("b", "{command} 1").starts_with("OK")
    expect send("b", "{command} 2") == "ERR bad"
  })
}

test "a LOST doesn't abandon another site's connection of the same number" {
  with_server(() => {
    _ = hello("seaview-1")
    for name in ["alpine-1", "alpine-2"] { _ = hello(name, "alpine") }
    expect without_advice(send("alpine-2", "LOST 1")) == "OK"
    expect without_advice(begin("seaview-1", large_photo)) == "OK gaps=0-2000"
    expect without_advice(begin("alpine-1", large_photo)) == "ERR abandoned"
    for site in ["seaview", "alpine"] { expect number(report_on(site), "cuts") == 0 }
  })
}

test "a site can delete its own upload, and no other's" {
  with_upload(() => {
    _ = upload_whole("old", photo)
    _ = hello("other", "alpine")
    expect send("other", "DELETE pool.jpg").starts_with("ERR missing ")
    expect upload_whole("other", "abc").starts_with("OK") and published() == photo
    expect send("new", "DELETE pool.jpg").starts_with("OK") and published() is none
  })
}

type Move = begin | part | finish | delete | lost(SmallId) | closed(SmallId) | quit | cut
type Moves = List<Move> where it.size <= 6

// Alpine uses the same name for its photo as seaview does, and the same numbers for connections.
fn meddle(moves: [Move]) {
  if moves.is_empty() { return }
  contents = filler(9_000)
  var id = number(hello("alpine", "alpine"), "connection")
  for move in moves {
    match move {
      :begin => _ = begin("alpine", contents)
      :part => _ = send_part("alpine", 0, contents)
      :finish => _ = finish("alpine")
      :delete => _ = send("alpine", "DELETE pool.jpg")
      :lost(other) => if other != id { _ = send("alpine", "LOST {other}") }
      :closed(other) => if other != id { _ = send("alpine", "CLOSED {other}") }
      :quit | :cut => {
        _ = write_bytes("alpine", part_request(0, contents)[..4_500], 100ms)
        close("alpine")
        id = number(hello("alpine", "alpine"), "connection")
        if move is :cut { _ = send("alpine", "LOST {id - 1}") }
      }
    }
  }

  close("alpine")
}

// The simulated network and disk take a little more or less time in each run.
fn without_times(report: Str) -> Text {
  times = ["at=", "age_ms=", "idle_ms="]
  report.words()
    .filter_map(word => if times.any(it => word.starts_with(it)) { none } else { word })
    .join(" ")
}

// Has seaview learn a limit and upload a photo, and returns all that can be seen of that.
fn seaview_transcript(meddling: [Moves; 4]) -> List<Text> {
  var seen = List<Text>()
  with_server(() => {
    meddle(meddling[0])
    for _ in 0..2 {
      seen += [hello("old"), begin("old")]
      _ = write_bytes("old", part_request(0, filler(9_000))[..6_000], 100ms)
      close("old")
    }

    meddle(meddling[1])
    seen += [hello("new"), send("new", "LOST 1"), send("new", "LOST 2"), send("new", "LOST 4")]
    seen += [send_part("new", 0, photo[..5])]
    meddle(meddling[2])
    seen += [begin("new"), send_part("new", 5, photo[5..]), finish("new")]
    meddle(meddling[3])
    seen += [send("new", "PING"), without_times(report_on()), published() else "unpublished"]
  })

  seen
}

test "nothing that another site does changes a site's replies, report or photo" (
  meddling: [Moves; 4],
) {
  alone = seaview_transcript([[], [], [], []])
  expect alone.any(it => it.contains(" cuts=2 likeliest=bytes ")) and alone.last() == photo
  expect seaview_transcript(meddling) == alone
}
