// Keeps the uploads' files in step with the catalog. An upload is assembled in incoming/SITE/NAME.
import io
import server/rules
import server/slots
import ./catalog { UploadKey }
import ./names { Name }
import ./rejection { Rejection }
import ./state { database }
import ./upload { Span, Upload }

const max_gaps = 64

pub type Photos { folder: Path }

pub fn open(folder: Path, sites: [Name]) -> Photos {
  for site in sites { io.make_folders("{folder}/incoming/{site}") }

  Photos { folder }
}

fn Photos.incoming(self, key: UploadKey) -> Path { "{@folder}/incoming/{key.site}/{key.name}" }

pub data Receipt { committed: Size, missing: Size }

// The whole part has arrived before the lock is taken, so a connection that's cut partway through
// one doesn't hold up its successor.
pub fn Photos.commit_part(self, key: UploadKey, part: Span, contents: [u8]) -> Receipt {
  require contents.size == part.size()

  while_locked(key, () => {
    var draft = database.state().catalog.get(key)
    if part.end > draft.size { fail Rejection.range }
    pieces = draft.commit(part)
    if draft.gaps.size > max_gaps { fail Rejection.scattered }

    if not pieces.is_empty() {
      file = io.open_to_write(@incoming(key))
      for piece in pieces {
        file.write_at(piece.start, contents[piece.start - part.start..piece.end - part.start])
      }

      file.sync()  // This comes first, or a power loss could leave a hole that counts as committed.
      save(key, draft)
    }

    Receipt { committed: pieces.sum(piece => piece.size()), missing: draft.missing_size() }
  })
}

// Connections take turns at an upload, since its file and its row can't change in one step.
fn while_locked<R, E>(key: UploadKey, work: fn() -> R fails E) -> R fails E | Rejection {
  slots.run_when_free("{key.site}/{key.name}", () => 1, forever, work) else fail Rejection.down
}

fn save(key: UploadKey, later: Upload) {
  database.change(rules.no_caller(), (state, _) => state.catalog.update(key, later))
}
