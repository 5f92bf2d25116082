// Uploads finish whole, whatever goes missing from the photos folder or comes back to it (rules 4
// and 9 of NOTES.md).
import tasks
import server/scenarios { read_file, set_disk_fault, wait }
import ./support/callers {
  ask_about, begin, finish, hello, send, send_part, upload_whole, with_two_connections, with_upload,
}
import ./support/replies { field, without_advice }
import ./support/requests { Step, digest_of, large_photo, new_photo, photo }
import ./support/server {
  clear_away, finished_path, is_on_disk, move_away, published, put_file, restart_after,
  waiting_path, with_server,
}
import ./support/sockets { ask_ahead, read_reply, sign_in }

with scenarios

// ## Files and folders that go missing

test "uploads carry on after the booking site has collected a site's folder" {
  with_upload(() => {
    _ = upload_whole("old", photo)
    move_away("photos/finished/seaview", "photos/collected")
    expect finish("old").starts_with("OK") and published() is none

    clear_away("photos/finished")
    _ = send("old", "BEGIN spa.jpg 3 {digest_of("ab\n")}")
    _ = send("old", "PART spa.jpg 0 3 {digest_of("ab\n")}\nab")
    expect send("old", "FINISH spa.jpg").starts_with("OK")
    expect read_file("photos/finished/seaview/spa.jpg") == "ab\n"
  })
}

test "a part is taken after its site's incoming folder was removed" {
  with_upload(() => {
    clear_away("photos/incoming/seaview")
    expect upload_whole("old", photo).starts_with("OK") and published() == photo
  })
}

test "an upload whose whole file was cleared away starts again" {
  with_upload(() => {
    _ = send_part("old", 0, photo)
    clear_away("photos/incoming")
    expect finish("old").starts_with("ERR digest ")
    expect field(begin("old"), "gaps") == "0-10"
    expect send_part("old", 0, photo).starts_with("OK committed=10 missing=0 ")
    expect finish("old").starts_with("OK") and published() == photo
  })
}

test "a finished upload is still on record after incoming/ and finished/ are both removed" {
  with_two_connections(() => {
    _ = upload_whole("1", large_photo)
    for stage in ["incoming", "finished"] { clear_away("photos/{stage}") }
    expect ask_about("1", "FINISH", large_photo) == "OK"
    expect without_advice(begin("1", large_photo)) == "OK gaps=none"
    expect ask_about("1", "DELETE", large_photo) == "OK"
    expect ask_about("1", "FINISH", large_photo) == "ERR missing"
  })
}

table Place     | path: Path                         | holds_parts: Bool {
  incoming      | "photos/incoming"                  | true
  site_incoming | "photos/incoming/seaview"          | true
  incoming_file | "photos/incoming/seaview/pool.jpg" | true
  finished      | "photos/finished"                  | false
  site_finished | "photos/finished/seaview"          | false
}

test "whatever goes missing between requests, a caller that sends what it's asked for finishes" (
  missing: [Place?; 3],
) {
  with_upload(() => {
    var has_lost_parts = false, reply = ""
    for i, step in [Step.first_half, :second_half, :finish] {
      if missing[i] is some(place) {
        clear_away(place.path)
        has_lost_parts = has_lost_parts or (i > 0 and place.holds_parts)
      }

      reply = ask_ahead(sign_in(), [step.request(photo)])[0]
      if step is not :finish { expect reply.starts_with("OK committed=") }
    }

    if has_lost_parts {
      expect reply == "ERR digest" and published() is none
      expect field(begin("new"), "gaps") == "0-10"
      reply = without_advice(upload_whole("new", photo))
    }

    expect reply == "OK" and published() == photo
  })
}

test "photos that are finished at once all get OK, wherever a collection falls among them" {
  with_server(() => {
    names = ["a.jpg", "b.jpg"]
    _ = hello("1")
    for name in names {
      _ = send("1", "BEGIN {name} 1 {digest_of("\n")}")
      _ = send("1", "PART {name} 0 1 {digest_of("\n")}\n")
    }

    sockets = names.map(_ => sign_in())
    (replies, _) = simulate(
      only: [],
      () => tasks.all(
        () => tasks.map_index(2, i => ask_ahead(sockets[i], ["FINISH {names[i]}\n"])[0]),
        () => {
          wait(each(0..12) * 1ms)
          move_away("photos/finished/seaview", "photos/collected")
        },
      ),
    )
    expect replies == ["OK", "OK"]
    for name in names {
      expect read_file("photos/collected/{name}") == "\n"
        or read_file("photos/finished/seaview/{name}") == "\n"
    }
  })
}

test "whatever fails while folders are made again, what's then confirmed outlasts a power loss" {
  with_upload(() => {
    for place in [Place.incoming, :finished] { clear_away(place.path) }
    is_finishing = each(false, true)
    _ = simulate(() => (send_part("old", 0, photo), if is_finishing { finish("old") } else { "" }))

    _ = hello("retry")
    expect send_part("retry", 0, photo).starts_with("OK")
    if is_finishing { expect finish("retry").starts_with("OK") }
    restart_after(:power_loss)
    stage = if is_finishing { "finished" } else { "incoming" }
    expect read_file("photos/{stage}/seaview/pool.jpg") == photo
  })
}

// ## A photos folder that's away

test "while the photos folder is away, nothing is made or discarded" {
  with_upload(() => {
    sent = each(0, 5, 10)
    if sent > 0 { _ = send_part("old", 0, photo[..sent]) }
    move_away("photos", "away")
    if each(false, true) { restart_after(:shutdown) }

    _ = hello("meanwhile")
    reply = if sent < 10 {
      send_part("meanwhile", sent, photo[sent..])
    } else {
      finish("meanwhile")
    }

    expect reply == "ERR down" and not is_on_disk("photos")

    move_away("away", "photos")
    _ = hello("later")
    expect field(begin("later"), "gaps") == if sent < 10 { "{sent}-10" } else { "none" }
    if sent < 10 { _ = send_part("later", sent, photo[sent..]) }
    expect finish("later").starts_with("OK") and published() == photo
  })
}

test "while the photos folder is away, a request that needs no file is answered" {
  with_upload(() => {
    _ = upload_whole("old", photo)
    move_away("photos", "away")
    expect field(begin("old"), "gaps") == "none"
    expect send_part("old", 0, photo).starts_with("OK committed=0 ")
    expect ask_about("old", "FINISH", new_photo) == "ERR conflict"
    expect ask_about("old", "DELETE", new_photo) == "ERR conflict"
    expect send("old", "DELETE other.jpg").starts_with("ERR missing ")
    expect not is_on_disk("photos") and read_file("away/finished/seaview/pool.jpg") == photo
  })
}

test "while the photos folder is away, a DELETE or a repeated FINISH fails and changes nothing" {
  with_upload(() => {
    _ = upload_whole("old", photo)
    move_away("photos", "away")
    for command in ["DELETE", "FINISH"] {
      _ = hello(command)
      expect send(command, "{command} pool.jpg") == "ERR down" and not is_on_disk("photos")
    }

    move_away("away", "photos")
    expect field(begin("new"), "gaps") == "none" and published() == photo
    expect send("new", "DELETE pool.jpg").starts_with("OK") and published() is none
  })
}

test "whenever the photos folder goes, a DELETE or a FINISH only gets OK for work that was done" {
  with_upload(() => {
    _ = send_part("old", 0, photo)
    command = each("DELETE", "FINISH")
    socket = sign_in()
    set_disk_fault(:slow(100ms))
    expect Net.write(socket, "{command} pool.jpg\n") is :sent
    wait(each(1..=12) * 50ms)
    set_disk_fault(:ok)
    move_away("photos", "away")
    reply = without_advice(read_reply(socket))
    move_away("away", "photos")
    if reply != "OK" {
      expect reply == "ERR down" and ask_about("new", command, photo) == "OK"
    }

    expect not is_on_disk(waiting_path)
    expect published() == if command == "FINISH" { some(photo) } else { none }
  })
}

// ## Files that come back

test "a repeated FINISH doesn't replace a photo with the half that a backup had" {
  with_two_connections(() => {
    _ = upload_whole("1", large_photo)
    put_file(waiting_path, large_photo[..1_000])
    expect ask_about("1", "FINISH", large_photo) == "OK" and published() == large_photo
  })
}

test "a collected photo starts again if a repeated FINISH finds half of it waiting" {
  with_two_connections(() => {
    _ = upload_whole("1", large_photo)
    move_away(finished_path, "collected.jpg")
    put_file(waiting_path, large_photo[..1_000])
    restart_after(:power_loss)

    _ = hello("3")
    expect ask_about("3", "FINISH", large_photo) == "ERR digest" and published() is none
    expect without_advice(begin("3", large_photo)) == "OK gaps=0-2000"
    _ = send_part("3", 0, large_photo, meant: large_photo)
    expect ask_about("3", "FINISH", large_photo) == "OK" and published() == large_photo
    move_away(finished_path, "collected.jpg")
    expect ask_about("3", "FINISH", large_photo) == "OK"
  })
}

test "once finished/ is removed, a repeated FINISH publishes a waiting file just if it's whole" {
  with_two_connections(() => {
    _ = upload_whole("1", large_photo)
    clear_away("photos/finished")
    put_file(waiting_path, large_photo)
    expect ask_about("1", "FINISH", large_photo) == "OK"
    expect published() == large_photo and not is_on_disk(waiting_path)

    clear_away("photos/finished")
    put_file(waiting_path, large_photo[..1_000])
    expect ask_about("1", "FINISH", large_photo) == "ERR digest"
    expect published() is none and not is_on_disk(waiting_path)
    expect without_advice(begin("1", large_photo)) == "OK gaps=0-2000"
  })
}

table Version | contents: Str? {
  absent      | none
  whole       | "0123456789"
  empty       | ""
  short       | "01234"
  altered     | "01234xxxxx"
  long        | "0123456789x"
}

fn put_version(path: Path, version: Version) {
  if version.contents is some(contents) { put_file(path, contents) } else { clear_away(path) }
}

test "whatever files a repeated FINISH finds, it leaves the whole photo or asks for it again" {
  with_upload(() => {
    _ = upload_whole("old", photo)
    (waiting, finished) = (each(Version.all), each(Version.all))
    put_version(waiting_path, waiting)
    put_version(finished_path, finished)

    reply = ask_about("new", "FINISH", photo)
    if waiting is :absent {
      expect reply == "OK" and published() == finished.contents
    } else if waiting is :whole or finished is :whole {
      expect reply == "OK" and published() == photo
    } else {
      expect reply == "ERR digest" and published() is none
      expect field(begin("new"), "gaps") == "0-10"
      expect upload_whole("new", photo).starts_with("OK") and published() == photo
    }

    // Nothing is left that would have the photo sent again once it's collected.
    clear_away(finished_path)
    expect ask_about("new", "FINISH", photo) == "OK" and published() is none
  })
}

test "whatever fails in a repeated FINISH, a stale file doesn't cost the whole photo" {
  with_upload(() => {
    _ = upload_whole("old", photo)
    put_version(waiting_path, :short)
    _ = simulate(() => finish("old"))
    restart_after(:power_loss)
    expect published() == photo

    _ = hello("retry")
    expect ask_about("retry", "FINISH", photo) == "OK" and published() == photo
  })
}
