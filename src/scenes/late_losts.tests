// Waiting for a further LOST costs a caller no extra cuts (rule 7 of NOTES.md).
import tasks
import server/scenarios { wait }
import ./support/callers { begin, finish, hello, send }
import ./support/draws { SmallId, Tenths }
import ./support/gateway { Gateway, open_wire }
import ./support/histories {
  Manner, cut_together, report_both_lost, reset_after, with_unreported_resets,
}
import ./support/replies { field, listed, number }
import ./support/requests { filler, part_request }
import ./support/server { with_server }
import ./support/staff { report_on }

with scenarios

test "a reset just past a limit doesn't lift the advice while its LOST is on the way" {
  with_unreported_resets(() => {
    report_both_lost()
    reset_after(105_000)
    expect 84_000 < number(hello("successor"), "max_bytes") < 85_000
    expect report_on().contains(" cuts=1,2\n")
    expect 84_000 < number(send("successor", "LOST 4"), "max_bytes") < 85_000
    expect report_on().contains(" cuts=1,2,4\n")
  })
}

// Sends some of an upload as the advice says, and expects never to be cut.
fn send_as_advised(first_id: Int, gateway: Gateway, start: Int, end: Int) {
  var wire = open_wire(first_id), sent = start
  while sent < end {
    size = min(number(wire.advice, "part"), end - sent)
    expect wire.carry(gateway, part_request(sent, filler(size)))
    sent += number(wire.advice, "committed")
    if field(wire.advice, "handover") == "now" {
      wire = open_wire(wire.id + 1)
      expect send("{wire.id - 1}", "BYE") == "OK"
    }
  }
}

type Overshoot = Int where 0 <= it <= 1_400

test "while some LOSTs are on their way, a caller's other connections aren't cut" (
  manner: Manner,
  overshoots: [Overshoot; 4],
  first: SmallId,
  second: SmallId,
  delays: [Tenths; 4],
) {
  with_server(() => {
    // Only a reset may be more than a packet past the other cuts.
    cut_together(overshoots.map(it => 50_000 + it * if manner is :resets { 3 } else { 1 }), manner)
    early = [first, if second == first { first % 4 + 1 } else { second }]
    _ = hello("reporter")
    _ = begin("reporter", filler(120_000))
    for id in early { expect send("reporter", "LOST {id}").starts_with("OK") }

    gateway = Gateway { max_bytes: 50_000 }
    _ = tasks.all(
      () => send_as_advised(100, gateway, 0, 60_000),
      () => send_as_advised(200, gateway, 60_000, 120_000),
      () => for id in 1..=4 {
        if early.has(id) { continue }
        wait(delays[id - 1] * 100ms)
        expect send("reporter", "LOST {id}").starts_with("OK")
      },
    )

    expect finish("reporter").starts_with("OK")
    report = report_on()
    expect listed(report, "cut") == [1, 2, 3, 4] and report.contains(" cuts=1,2,3,4\n")
  })
}

// This is where rule 7 of NOTES.md gives way to rule 1.
test "a close or a silence past the other cuts lifts the advice until its LOST arrives" {
  with_server(() => {
    cut_together([50_000, 50_000, 53_000], each(:closes, :goes_silent))
    _ = hello("reporter")
    for id in 1..=2 {
      expect field(send("reporter", "LOST {id}"), "max_bytes") == "none"
    }

    expect 42_000 < number(send("reporter", "LOST 3"), "max_bytes") < 43_000
  })
}
