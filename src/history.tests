fn break_after(idle_ms: Size) -> Break {
  Break { noticed_at: Moment.epoch(), idle_ms, was_mid_request: false }
}

fn ended_by(endings: [Status]) -> Record {
  var record = Record(ConnectionId(1), Meter { stamp: 5 })
  for ending in endings { record.end(ending) }
  record
}

test "a close by the caller isn't a cut, whatever comes before or after it" (
  earlier: List<Status>,
  later: List<Status>,
) {
  expect ended_by(earlier + [:closed_by_caller] + later).status is not :cut(_, _)
}

test "a break keeps the time when it was first noticed" {
  lost = Status.cut(:reported, break_after(900))
  expect ended_by([:hung_up(break_after(7)), lost]).status == :cut(:reported, break_after(7))
  reset = each(Status.reset(break_after(7)), :cut(:reset, break_after(7)))
  expect ended_by([reset, lost]).status == :cut(:reset, break_after(7))
  later = each(Status.closed_by_server, :hung_up(break_after(999)), :reset(break_after(999)))
  expect ended_by([lost, later]).status == lost
}

test "only a newer reading withdraws a cut" {
  var record = ended_by([:cut(:reported, break_after(900))])
  record.hear(Meter { stamp: each(4, 5) })
  expect record.status is :cut(_, _)
  record.hear(Meter { stamp: 6 })
  expect record.status is :open
}

test "only an unconfirmed break is cleared, and only once" (status: Status) {
  var record = ended_by([status])
  is_unconfirmed = status is :hung_up(_) | :reset(_)
  expect record.clear() == is_unconfirmed
  expect not record.clear() and record.is_cleared == is_unconfirmed
}

test "a cleared break stays cleared until it's confirmed, and ends as it would have anyway" (
  later: List<Status>,
) {
  first = each(Status.hung_up(break_after(7)), :reset(break_after(7)))
  var record = ended_by([first]), has_been_cut = false
  _ = record.clear()
  for ending in later {
    record.end(ending)
    if record.status is :cut(_, _) { has_been_cut = true }
    expect record.is_cleared == not has_been_cut
  }

  expect record.status == ended_by([first] + later).status
}
