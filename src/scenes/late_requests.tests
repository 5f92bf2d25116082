// A late request doesn't spoil a photo's replacement, or bring back a deleted one (rules 8 and 13
// of NOTES.md).
import tasks
import server/scenarios
import ./support/callers {
  ask_about, begin, finish, send, send_part, upload_whole, with_two_connections, with_upload,
}
import ./support/replies { field, without_advice }
import ./support/requests {
  Step, begin_request, digest_of, large_photo, new_photo, old_photo, photo, upload_requests,
}
import ./support/server { is_on_disk, published, waiting_path, with_server }
import ./support/sockets { ask_ahead, say, sign_in, visit }

with scenarios

// ## Requests that say which photo they mean

test "a late DELETE or FINISH of the old photo leaves its replacement alone" {
  with_two_connections(() => {
    expect upload_whole("1", old_photo).starts_with("OK")
    expect ask_about("2", "DELETE", old_photo) == "OK"
    expect upload_whole("2", new_photo).starts_with("OK")

    for command in ["DELETE", "FINISH"] {
      expect ask_about("1", command, old_photo) == "ERR conflict"
    }

    expect ask_about("1", "FINISH", new_photo) == "OK" and published() == new_photo
    expect send("1", "DELETE pool.jpg").starts_with("OK") and published() is none
  })
}

test "a late part of the old photo doesn't land in its replacement" {
  with_two_connections(() => {
    _ = begin("1", old_photo)
    expect send("2", "LOST 1").starts_with("OK")
    expect ask_about("2", "DELETE", old_photo) == "OK"
    _ = begin("2", new_photo)
    expect without_advice(send_part("2", 4, "BBBB", meant: new_photo)) == "OK committed=4 missing=4"

    expect without_advice(send_part("1", 0, "AAAA", meant: old_photo)) == "ERR conflict"
    expect without_advice(send_part("1", 0, "BBBB", meant: new_photo)) == "OK committed=4 missing=0"
    expect without_advice(send_part("2", 0, "BBBB", meant: new_photo)) == "OK committed=0 missing=0"
    expect ask_about("2", "FINISH", new_photo) == "OK" and published() == new_photo
    for meant in [old_photo, new_photo] {
      expect ask_about("1", "DELETE", meant) == "ERR abandoned"
    }
  })
}

test "a conflict comes after what's wrong with a request, and before the upload's own state" {
  with_two_connections(() => {
    _ = begin("1", new_photo)
    expect send("1", "FINISH other.jpg {digest_of(old_photo)}").starts_with("ERR missing ")
    expect ask_about("1", "FINISH", old_photo) == "ERR conflict"
    expect ask_about("1", "FINISH", new_photo) == "ERR incomplete"
    expect without_advice(send_part("1", 6, "BBBB", meant: old_photo)) == "ERR conflict"
    expect without_advice(send_part("1", 6, "BBBB", meant: new_photo)) == "ERR range"

    damaged = "PART pool.jpg 0 4 {digest_of("AAAA")} {digest_of(old_photo)}\nAAA"
    expect send("1", damaged).starts_with("ERR digest ")
    expect send("1", "FINISH pool.jpg {digest_of(new_photo)[..63]}") == "ERR bad"
  })
}

test "however the old photo's requests overlap with its replacement, they change none of it" (
  late: [[Step; 3]; 3],
) {
  with_two_connections(() => {
    _ = begin("1", old_photo)
    _ = send_part("1", 0, old_photo[..4])
    replacing = [Step.delete.request(old_photo), begin_request(new_photo)]
      + [Step.first_half, :second_half, :finish].map(step => step.request(new_photo))

    (replies, _) = simulate(
      only: [],
      () => tasks.all(
        () => ask_ahead(sign_in(), replacing),
        () => tasks.map(
          late,
          steps => ask_ahead(sign_in(), steps.map(it => it.request(old_photo))),
        ),
      ),
    )
    expect replies[0] is "OK" | "ERR missing"  // Another DELETE may have got there first.
    expect replies[1..]
      == ["OK gaps=0-8", "OK committed=4 missing=4", "OK committed=4 missing=0", "OK"]

    afterwards = ask_ahead(sign_in(), Step.all.map(step => step.request(old_photo)))
    expect afterwards.all(reply => reply == "ERR conflict") and published() == new_photo
    expect field(begin("1", new_photo), "gaps") == "none"
  })
}

// A BEGIN doesn't wait its turn, so it can come between a DELETE and the requests behind that.
test "a request that waits its turn doesn't land on a photo that was begun meanwhile" {
  with_two_connections(() => {
    _ = begin("1", old_photo)
    late = each(Step.all)
    requests: List<List<Text>> = [
      [Step.delete.request(old_photo)],
      [late.request(old_photo)],
      List.filled(6, begin_request(new_photo)),
    ]
    sockets = requests.map(_ => sign_in())
    _ = simulate(only: [], () => tasks.map_index(3, i => ask_ahead(sockets[i], requests[i])))

    expect field(begin("1", new_photo), "gaps") == "0-8"
  })
}

// ## Requests on a connection that was reported LOST or CLOSED

test "a DELETE that turns up late on a lost connection doesn't remove the replacement" {
  with_upload(() => {
    _ = upload_whole("old", photo)
    expect send("new", "LOST 1").starts_with("OK")  // Its DELETE is held up in the network.
    expect send("new", "DELETE pool.jpg").starts_with("OK")
    expect upload_whole("new", "abc").starts_with("OK")

    expect send("old", "DELETE pool.jpg").starts_with("ERR abandoned ")
    expect published() == "abc"
  })
}

test "nothing that turns up on an abandoned connection undoes a confirmed part or photo" {
  with_upload(() => {
    _ = upload_whole("old", photo)
    for line in ["{each("LOST", "CLOSED")} 1", "DELETE pool.jpg"] { _ = send("new", line) }
    _ = begin("new", "abc")
    expect send_part("new", 0, "abc").starts_with("OK committed=3 ")
    if each(false, true) { expect finish("new").starts_with("OK") }

    _ = match each("BEGIN", "PART", "FINISH", "DELETE") {
      "BEGIN" => begin("old")
      "PART" => send_part("old", 0, photo[..2])
      command => send("old", "{command} pool.jpg")
    }

    expect finish("new").starts_with("OK") and published() == "abc"
  })
}

test "an upload that turns up late on an abandoned connection doesn't bring back a deleted photo" {
  with_server(() => {
    (old, new) = (sign_in(), sign_in())
    expect say(new, "{each("LOST", "CLOSED")} 1") == "OK"
    expect ask_ahead(new, upload_requests(large_photo))[2] == "OK"
    expect say(new, "DELETE pool.jpg") == "OK"

    expect ask_ahead(old, upload_requests(large_photo))
      == ["ERR abandoned", "ERR missing", "ERR missing"]
    expect published() is none and ask_ahead(new, [begin_request("other")]) == ["OK gaps=0-5"]
    expect say(old, "BEGIN pool.jpg 5") == "ERR bad"
  })
}

test "an abandoned connection can still carry and finish an upload that has begun" {
  with_two_connections(() => {
    _ = begin("1", large_photo)
    expect send("2", "LOST 1").starts_with("OK")
    expect without_advice(send_part("1", 0, large_photo, meant: large_photo))
      == "OK committed=2000 missing=0"
    expect without_advice(send_part("2", 0, large_photo, meant: large_photo))
      == "OK committed=0 missing=0"
    expect ask_about("1", "FINISH", large_photo) == "OK" and published() == large_photo
  })
}

// Reports connection 1, and has another upload and delete a photo. Then sends these on the first.
fn expect_to_stay_deleted(report: Str, visits: Size, late: [Text]) {
  with_server(() => {
    old = sign_in()
    _ = visit([report])
    expect ask_ahead(sign_in(), upload_requests(old_photo))[2] == "OK"
    _ = visit(["DELETE pool.jpg"])
    for _ in 0..visits { _ = visit() }

    _ = ask_ahead(old, late)
    expect say(sign_in(), "FINISH pool.jpg") == "ERR missing"
    expect published() is none and not is_on_disk(waiting_path)
  })
}

type LateRequest = begin | ping | step(Step)

test "nothing that turns up on an abandoned connection brings back a deleted upload" (
  is_lost: Bool,
  late: [LateRequest; 5],
) {
  requests: List<Text> = late.map(request => match request {
    :begin => begin_request(old_photo)
    :ping => "PING\n"
    :step(step) => step.request(old_photo)
  })

  expect_to_stay_deleted(if is_lost { "LOST 1" } else { "CLOSED 1" }, visits: 0, late: requests)
}

test "a connection is still abandoned after being quiet for long enough to be forgotten" {
  expect_to_stay_deleted(each("LOST 1", "CLOSED 1"), visits: 500, late: upload_requests(old_photo))
}
