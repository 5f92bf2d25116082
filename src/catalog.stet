// Every site's uploads, finished or not, and their quotas.
import server/store
import ./names { Name }
import ./rejection { Rejection }
import ./upload { Digest, Upload, UploadSize }

const max_uploads_per_site = 100_000
const max_bytes_per_site = 100 << 30

pub data UploadKey { site: Name, name: Name }

pub type Catalog {
  pub readonly uploads: store.Table<(Name, Name), Upload> = store.Table(),
  reserved_bytes: store.Table<Name, Size> = store.Table(),
}

pub Catalog is store.Tables

pub fn Catalog.new() -> Catalog { Catalog {} }

pub fn Catalog.get(self, key: UploadKey) -> Upload {
  @uploads.get((key.site, key.name)) else fail Rejection.missing
}

// Starts an upload, or finds it again for a caller that's resuming.
pub fn Catalog.begin(edit self, key: UploadKey, size: UploadSize, digest: Digest) -> Upload {
  if @uploads.get((key.site, key.name)) is some(earlier) {
    if earlier.size != size or earlier.digest != digest { fail Rejection.conflict }
    return earlier
  }

  reserved = (@reserved_bytes.get(key.site) else 0) + size
  if reserved > max_bytes_per_site or @uploads.count_under(key.site) >= max_uploads_per_site {
    fail Rejection.quota
  }

  @reserved_bytes.put(key.site, reserved)
  started = Upload(size, digest)
  @uploads.insert((key.site, key.name), started)
  started
}

// Saves a later stage of an upload that has begun.
pub fn Catalog.update(edit self, key: UploadKey, take later: Upload) {
  if @get(key).size != later.size { panic("an upload keeps the size that it reserved") }
  @uploads.put((key.site, key.name), later)
}

pub fn Catalog.remove(edit self, key: UploadKey) {
  size = @get(key).size
  reserved = @reserved_bytes.get(key.site) else panic("beginning an upload reserves its size")
  @reserved_bytes.put(key.site, reserved - size)
  @uploads.remove((key.site, key.name))
}
