import ./upload { max_upload_size }

fn key(name: Name, site: Name = "seaview") -> UploadKey { UploadKey { site, name } }

test "a site that reaches its quota can still resume, and other sites aren't affected" {
  (count, size) = each((25, max_upload_size), (max_uploads_per_site, 1))
  var catalog = Catalog()
  for i in 0..count { _ = catalog.begin(key("{i}"), size, [0; 32]) }

  expect catalog.begin(key("extra"), 1, [0; 32]) fails :quota
  expect catalog.begin(key("0"), size, [0; 32]).size == size
  expect catalog.begin(key("extra", "alpine"), 1, [0; 32]).size == 1

  catalog.remove(key("0"))
  expect catalog.begin(key("extra"), size, [0; 32]).size == size
}
