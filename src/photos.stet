// Keeps the uploads' files in step with the catalog. An upload is assembled in incoming/SITE/NAME,
// and moves to finished/SITE/NAME once it's known to be whole.
import file_details
import io
import sha256 { Sha256 }
import tasks
import server/rules
import server/slots
import ./catalog { Catalog, UploadKey }
import ./names { Name }
import ./rejection { Rejection }
import ./state { database }
import ./upload { Digest, Span, Upload }

const max_gaps = 64

pub type Photos { folder: Path }

pub fn open(folder: Path, sites: [Name]) -> Photos {
  // A new folder in place of one whose disk is away would seem to have lost every upload's file.
  if not io.exists(folder) and database.state().catalog.uploads.size() > 0 {
    Log.line("the photos folder {folder} is missing, so uploads will fail until it's back")
    return Photos { folder }
  }

  for site in sites {
    io.make_folders("{folder}/incoming/{site}")
    io.make_folders("{folder}/finished/{site}")
  }

  Photos { folder }
}

fn Photos.incoming(self, key: UploadKey) -> Path { "{@folder}/incoming/{key.site}/{key.name}" }

fn Photos.finished(self, key: UploadKey) -> Path { "{@folder}/finished/{key.site}/{key.name}" }

// This empty file says that a sync of the incoming file failed. No upload has such a name.
fn Photos.sync_marker(self, key: UploadKey) -> Path { "{@folder}/incoming/{key.site}/.{key.name}" }

pub data Receipt { committed: Size, missing: Size }

// The whole part has arrived before the lock is taken, so a connection that's cut partway through
// one doesn't hold up its successor.
pub fn Photos.commit_part(
  self,
  key: UploadKey,
  meant: Digest?,
  part: Span,
  contents: [u8],
) -> Receipt {
  require contents.size == part.size()

  // A part counts as committed only after it has been synced.
  claim before save(_, _) { last io.File.sync returned _ }

  // What's written is a piece that was newly committed, with the part's own bytes for that place.
  claim before io.File.write_at(_, at, bytes) {
    any Upload.commit returned pieces {
      any piece in pieces {
        at == piece.start
          and bytes == contents.slice(piece.start - part.start, piece.end - part.start)
      }
    }
  }

  claim before Catalog.get(_, used) { used == key }
  claim before save(used, _) { may_change(used, key, meant) }
  claim before Photos.incoming(_, used) { may_change(used, key, meant) }

  while_locked(key, meant, found => {
    var draft = found
    if part.end > draft.size { fail Rejection.range }
    pieces = draft.commit(part)
    if draft.gaps.size > max_gaps { fail Rejection.scattered }

    if not pieces.is_empty() {
      file = @open_incoming(key)
      for piece in pieces {
        file.write_at(piece.start, contents[piece.start - part.start..piece.end - part.start])
      }

      file.sync() catch e {
        // The marker needn't be durable, as what a failed sync leaves behind is only in memory.
        _ = io.open_to_write(@sync_marker(key), durable: false)
        fail e
      }

      save(key, draft)
    }

    Receipt { committed: pieces.sum(piece => piece.size()), missing: draft.missing_size() }
  })
}

fn Photos.open_incoming(self, key: UploadKey) -> io.File {
  path = @incoming(key)
  if not io.exists(path) {
    return with_folders("{@folder}/incoming", key.site, () => io.open_to_write(path))
  }

  // After a failed sync, what's written to the same blocks may read back and never reach the disk.
  if io.exists(@sync_marker(key)) {
    io.copy_file(path, path)
    io.remove(@sync_marker(key), durable: false)
  }

  io.open_to_write(path)
}

// Publishes an upload if it's whole. One that doesn't match its digest starts again from nothing,
// since there's no telling which part is wrong, and so does one whose file has been cleared away.
// It's safe to repeat after a crash at any point. A file that's waiting then is checked again, as
// it may have come from a backup.
pub fn Photos.finish(self, key: UploadKey, meant: Digest?) {
  // **Whole.** A file is only moved if this very request has found that it has the upload's digest.
  claim before io.rename(from, _) {
    any Catalog.get returned found { digest_of_file(from) returned found.digest }
  }

  // It's the assembled file whose digest is checked.
  claim before Upload.verify(_, actual) { digest_of_file(@incoming(key)) returned actual }
  claim if succeeds {
    io.rename(@incoming(key), @finished(key)) returned _
      or (io.sync_parent(@finished(key)) returned _
        and (Photos.publish returned _ or any Catalog.get returned found { found.is_verified }))
  }

  claim before Catalog.get(_, used) { used == key }
  claim before save(used, _) { may_change(used, key, meant) }
  claim before Photos.incoming(_, used) { may_change(used, key, meant) }
  claim before Photos.finished(_, used) { may_change(used, key, meant) }

  while_locked(key, meant, found => {
    if not found.gaps.is_empty() { fail Rejection.incomplete }

    waiting = @check_waiting(key, found)
    match waiting {
      :whole(verified) => {
        if not found.is_verified { save(key, verified) }
        if @publish(key, verified) is :moved { return }
      }
      // An earlier FINISH has published it.
      :absent if found.is_verified => {}
      :unfit if found.is_verified and @has_finished(key, found.digest) => {}
      :absent | :unfit => {
        @start_again(key, found)
        fail Rejection.digest
      }
    }

    // There's nothing to move, but an earlier try may have stopped just after its rename.
    io.sync_parent(@finished(key))
    if waiting is :unfit { io.remove(@incoming(key)) }
  })
}

// What a FINISH finds in incoming/.
type Waiting =
  | absent
  | whole(verified: Upload)
  | unfit  // It doesn't match its digest, or it was removed while it was being read.

fn Photos.check_waiting(self, key: UploadKey, upload: Upload) -> Waiting {
  if not @find_incoming_or_make_folder(key) { return :absent }

  var draft = upload
  if not draft.verify(digest_of_file(@incoming(key))) { return :unfit }

  // Hashing can take seconds. A file that went meanwhile mustn't be saved as verified, or it would
  // seem to have been collected.
  if @find_incoming_or_make_folder(key) { :whole(draft) } else { :unfit }
}

type Move = moved | already_gone

fn Photos.publish(self, key: UploadKey, checked: Upload) -> Move {
  proved require checked.is_verified
  claim before io.rename(from, _) { from == @incoming(key) }
  claim if succeeds and result is :moved { io.rename(@incoming(key), @finished(key)) returned _ }

  // It may have gone while its record was being saved, which is taken for its being collected.
  if not @find_incoming_or_make_folder(key) { return :already_gone }
  with_folders("{@folder}/finished", key.site, () => io.rename(@incoming(key), @finished(key)))
  :moved
}

// Whether the whole photo has yet to be collected. Fails if the photos folder is gone.
fn Photos.has_finished(self, key: UploadKey, digest: Digest) -> Bool {
  is_whole = (digest_of_file(@finished(key)) == digest) catch io.Error { reason: :missing, .. } {
    false
  }

  @check_folder()
  is_whole
}

// Returns whether the file is there. A path is also missing while the disk is away, so only the
// site's open folder can say that it isn't. That's made again if need be, which fails if the photos
// folder itself is gone.
fn Photos.find_incoming_or_make_folder(self, key: UploadKey) -> Bool {
  if io.exists(@incoming(key)) { return true }
  with_folders(
    "{@folder}/incoming",
    key.site,
    () => io.Folder.open_to_read("{@folder}/incoming/{key.site}").exists(key.name),
  )
}

// Runs `work`, which needs a site's folder under `stage`. The booking site may move that away at
// any moment, even just after it has been made.
fn with_folders<R: Owned>(stage: Path, site: Name, work: fn() -> R fails io.Error) -> R {
  {
    make_folders(stage, site)
    work()
  } catch io.Error { reason: :missing, .. } {
    make_folders(stage, site)
    work()
  }
}

// Unlike io.make_folders, this fails if the photos folder itself is gone.
fn make_folders(stage: Path, site: Name) {
  for folder in [stage, "{stage}/{site}"] {
    file_details.make_folder(folder, 0o700, durable: false) catch e {
      if e.reason is not :exists { fail e }
    }

    io.sync_parent(folder)  // Whoever made it may not have got this far.
  }
}

fn digest_of_file(path: Path) -> Digest {
  var hash = Sha256()
  io.open(path).read_with(chunk => {
    hash.add(chunk)
    if not tasks.yield_now() { fail Rejection.down }
  })

  hash.digest()
}

// The row goes last, so that a crash can't leave a file that counts toward no quota.
pub fn Photos.delete(self, key: UploadKey, meant: Digest?) {
  claim before Catalog.remove(_, used) { may_change(used, key, meant) }
  claim before Catalog.get(_, used) { used == key }
  claim before save(used, _) { may_change(used, key, meant) }
  claim before Photos.incoming(_, used) { may_change(used, key, meant) }
  claim before Photos.finished(_, used) { may_change(used, key, meant) }

  while_locked(key, meant, found => {
    @check_folder()
    @start_again(key, found)
    @check_folder()  // Removing a file also succeeds if its disk has just gone away.
    database.change(rules.no_caller(), (state, _) => state.catalog.remove(key))
  })
}

// Fails if the photos folder is gone.
fn Photos.check_folder(self) { _ = io.Folder.open_to_read(@folder) }

fn Photos.start_again(self, key: UploadKey, earlier: Upload) {
  save(key, Upload(earlier.size, earlier.digest))
  io.remove(@incoming(key))
  io.remove(@sync_marker(key), durable: false)
  io.remove(@finished(key))
}

// Connections take turns at an upload, since its file and its row can't change in one step. The
// digest is compared in that turn, as the photo may be replaced while a request waits for it.
fn while_locked<R: Owned, E>(key: UploadKey, meant: Digest?, work: fn(Upload) -> R fails E) -> R
    fails E | Rejection {
  slots.run_when_free("{key.site}/{key.name}", () => 1, forever, () => {
    found = database.state().catalog.get(key)
    if meant is some(digest) and digest != found.digest { fail Rejection.conflict }
    work(found)
  }) else fail Rejection.down
}

// **The right photo.** A request only touches the record and files of the upload that it names, and
// only once that has been found to have the digest that it gives, if any.
spec fn may_change(used: UploadKey, named: UploadKey, meant: Digest?) -> Bool {
  used == named
    and any Catalog.get(_, asked) returned found {
      asked == named and (meant is none or meant == found.digest)
    }
}

fn save(key: UploadKey, later: Upload) {
  claim before Catalog.update(_, used, saved) { used == key and saved == later }

  database.change(rules.no_caller(), (state, _) => state.catalog.update(key, later))
}
