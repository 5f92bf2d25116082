// Every site's uploads, finished or not, and their quotas.
import server/store
import ./names { Name }
import ./rejection { Rejection }
import ./upload { Digest, Upload, UploadSize }

const max_uploads_per_site = 100_000
const max_bytes_per_site = 100 << 30

pub data UploadKey { site: Name, name: Name }

pub type Catalog {
  pub readonly uploads: store.Table<(Name, Name), Upload> = store.Table(),
  reserved_bytes: store.Table<Name, Size> = store.Table(),
}

pub Catalog is store.Tables

pub fn Catalog.new() -> Catalog { Catalog {} }

pub fn Catalog.get(self, key: UploadKey) -> Upload {
  claim if @uploads.row((key.site, key.name)) is some(saved) {
    succeeds and result == saved
  } else {
    fails :missing
  }

  @uploads.get((key.site, key.name)) else fail Rejection.missing
}

// Starts an upload, or finds it again for a caller that's resuming.
pub fn Catalog.begin(edit self, key: UploadKey, size: UploadSize, digest: Digest) -> Upload {
  claim changes_only(old self, self, key)

  // The answer depends only on the site's own uploads.
  claim if (old @uploads).row((key.site, key.name)) is some(earlier) {
    if earlier.size == size and earlier.digest == digest {
      succeeds and result == earlier
    } else {
      fails :conflict
    }
  } else if (old self).has_room(key.site, size) {
    succeeds and result == Upload(size, digest)
  } else {
    fails :quota
  }

  if @uploads.get((key.site, key.name)) is some(earlier) {
    if earlier.size != size or earlier.digest != digest { fail Rejection.conflict }
    return earlier
  }

  reserved = (@reserved_bytes.get(key.site) else 0) + size
  if reserved > max_bytes_per_site or @uploads.count_under(key.site) >= max_uploads_per_site {
    fail Rejection.quota
  }

  @reserved_bytes.put(key.site, reserved)
  started = Upload(size, digest)
  @uploads.insert((key.site, key.name), started)
  started
}

// Saves a later stage of an upload that has begun.
pub fn Catalog.update(edit self, key: UploadKey, take later: Upload) {
  claim changes_only(old self, self, key)
  claim if succeeds { @uploads.row((key.site, key.name)) == later }

  if @get(key).size != later.size { panic("an upload keeps the size that it reserved") }
  @uploads.put((key.site, key.name), later)
}

pub fn Catalog.remove(edit self, key: UploadKey) {
  claim changes_only(old self, self, key)
  claim if succeeds { @uploads.row((key.site, key.name)) is none }

  size = @get(key).size
  reserved = @reserved_bytes.get(key.site) else panic("beginning an upload reserves its size")
  @reserved_bytes.put(key.site, reserved - size)
  @uploads.remove((key.site, key.name))
}

// No other upload changes, and nor does another site's quota.
spec fn changes_only(before: Catalog, after: Catalog, key: UploadKey) -> Bool {
  (every other: (Name, Name) {
    other == (key.site, key.name) or after.uploads.row(other) == before.uploads.row(other)
  })
    and every site: Name {
      site == key.site or after.reserved_bytes.row(site) == before.reserved_bytes.row(site)
    }
}

spec fn Catalog.has_room(self, site: Name, size: Int) -> Bool {
  (@reserved_bytes.row(site) else 0) + size <= 100 << 30
    and @uploads.count_in(:under(site)) < 100_000
}
