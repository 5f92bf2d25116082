// Each part is committed once, a confirmed one is kept, and a finished upload is whole (rules 3 and
// 4 of NOTES.md).
import tasks
import server/scenarios {
  read_file, read_file_bytes, set_disk_fault, write_bytes, write_bytes_until,
}
import ./support/callers {
  begin, finish, hello, send, send_part, upload_whole, with_two_connections, with_upload,
}
import ./support/replies { field, number, usual_advice, without_advice }
import ./support/requests { digest_of, filler, large_photo, part_request, photo }
import ./support/server { published, restart_after, waiting_path, with_server }

with scenarios

// ## Parts

test "a digest is the same in capitals as in small letters" {
  with_two_connections(() => {
    digest = digest_of(large_photo)
    for spelling in [digest.upper_ascii(), digest] {
      expect without_advice(send("1", "BEGIN pool.jpg 2000 {spelling}")) == "OK gaps=0-2000"
    }
  })
}

test "when two connections carry the same bytes at once, they're committed once" {
  with_upload(() => {
    offset = each(0, 4)
    (first, second) = simulate(
      only: [],
      () => tasks.all(
        () => send_part("old", 0, photo[..10 - offset]),
        () => send_part("new", offset, photo[offset..]),
      ),
    )
    expect number(first, "committed") + number(second, "committed") == 10
    expect field(begin("new"), "gaps") == "none"
    expect read_file(waiting_path) == photo
  })
}

test "a stalled part doesn't hold up the successor, or overwrite it when it turns up" {
  with_upload(() => {
    late = part_request(0, "xxxxx")
    _ = write_bytes("old", late[..late.size - 2], 1s)
    expect field(begin("new"), "gaps") == "0-10"
    expect send_part("new", 0, photo[..5]).starts_with("OK committed=5 missing=5 ")
    expect write_bytes("old", "xx", 1s).bytes().starts_with("OK committed=0 missing=5 ")
    expect read_file(waiting_path) == "01234"
  })
}

test "a part that's refused commits nothing, and the connection carries on" {
  with_upload(() => {
    expect send_part("old", 8, "89X").starts_with("ERR range ")
    expect send("old", "PART pool.jpg 0 3 {digest_of("012")}\n01").starts_with("ERR digest ")
    expect begin("old", each("9876543210", "012")).starts_with("ERR conflict ")

    _ = hello("other", "alpine")
    expect send_part("other", 0, photo).starts_with("ERR missing ")
    expect field(begin("old"), "gaps") == "0-10"
  })
}

test "an upload can have only so many gaps, and they can always be filled" {
  with_server(() => {
    _ = hello("a")
    _ = begin("a", "x".repeat(200))
    for i in 0..63 { expect send_part("a", 2 * i + 1, "x").starts_with("OK") }
    expect send_part("a", 150, "x").starts_with("ERR scattered ")
    expect send_part("a", 0, "x".repeat(200)).starts_with("OK committed=137 missing=0 ")
  })
}

// ## Finishing

test "an upload is published only once it's whole, and either connection may ask" {
  with_upload(() => {
    _ = send_part("new", 5, photo[5..])
    expect finish("new").starts_with("ERR incomplete ")
    _ = send_part("old", 0, photo[..5])
    expect published() is none

    replies = simulate(only: [], () => tasks.map(["old", "new"], name => finish(name)))
    expect replies.all(reply => reply == "OK {usual_advice}")
    expect send_part("old", 0, "xxxxx").starts_with("OK committed=0 missing=0 ")
    expect published() == photo and read_file(waiting_path) is none
  })
}

test "a whole upload can be sent ahead of its replies" {
  with_server(() => {
    requests = concat([
      "HELLO seaview-0123456789abcdef\r\nBEGIN pool.jpg 10 {digest_of(photo)}\r\n",
      part_request(5, photo[5..]),
      part_request(0, photo[..5]),
      "FINISH pool.jpg\nBYE\n",
    ])
    replies = write_bytes_until("a", requests, 10s, reply => reply.is_closed()).bytes().utf8_lossy()
    expect replies.lines().count(line => line.starts_with("OK")) == 6 and published() == photo
  })
}

test "an upload that doesn't match its digest starts again" {
  with_upload(() => {
    _ = send_part("old", 0, "01234xxxxx")
    expect finish("old").starts_with("ERR digest ") and published() is none
    expect field(begin("old"), "gaps") == "0-10"
    _ = send_part("old", 0, photo)
    expect finish("old").starts_with("OK") and published() == photo
  })
}

// ## Faults

test "whatever fails, a confirmed part is kept, and the upload finishes whole" {
  with_upload(() => {
    _ = send_part("old", 0, photo[..5])
    (part_reply, finish_reply) = simulate(() => (send_part("new", 5, photo[5..]), finish("new")))
    restart_after(:power_loss)
    expect published() == photo or (published() is none and not finish_reply.starts_with("OK"))

    _ = hello("retry")
    gaps = field(begin("retry"), "gaps")
    expect gaps == "none" or (gaps == "5-10" and not part_reply.starts_with("OK"))
    expect number(send_part("retry", 5, photo[5..]), "committed")
      == if gaps == "none" { 0 } else { 5 }
    expect finish("retry").starts_with("OK") and published() == photo
  })
}

test "a photo whose part was sent again after a failed sync outlasts a power loss" {
  with_upload(() => {
    set_disk_fault(:error_after(each(0..6)))  // A first part takes six syncs.
    _ = send_part("old", 0, photo)
    set_disk_fault(:ok)
    restart_after(:kill)

    _ = hello("retry")
    expect upload_whole("retry", photo).starts_with("OK")
    restart_after(:power_loss)
    expect published() == photo
  })
}

test "whatever failed in an earlier part, and wherever it lay, a later one is kept" {
  with_server(() => {
    contents = filler(20_000)
    (confirmed, failing) = each((0, 10_000), (15_000, 0))
    _ = hello("first")
    _ = begin("first", contents)
    _ = send_part("first", confirmed, contents[..5_000])
    _ = simulate(() => send_part("first", failing, contents[..5_000]))

    // This is either that part again, or one that shares a block of the disk with it.
    later = failing + each(0, 5_000)
    _ = hello("retry")
    expect send_part("retry", later, contents[..5_000]).starts_with("OK")
    restart_after(:power_loss)
    kept = read_file_bytes(waiting_path) else panic("no file")
    for offset in [confirmed, later] { expect kept[offset..offset + 5_000] == contents[..5_000] }
  })
}

test "whatever fails in a deletion, the name can then be used for another photo" {
  with_upload(() => {
    _ = send_part("old", 0, photo)
    _ = simulate(() => send("old", "DELETE pool.jpg"))

    _ = hello("retry")
    reply = send("retry", "DELETE pool.jpg")
    expect reply.starts_with("OK") or reply.starts_with("ERR missing ")
    expect upload_whole("retry", "abc").starts_with("OK") and published() == "abc"
  })
}
