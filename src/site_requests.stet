// Carries out each kind of request that a site can send, and words its answer.
import sha256
import server/rules
import ./catalog { Catalog, UploadKey }
import ./link { Link }
import ./photos { Photos }
import ./protocol { Request }
import ./recorder
import ./rejection { Rejection }
import ./state { database }
import ./trial_grants
import ./upload { Digest, Upload, UploadSize }

pub fn answer(edit link: Link, photos: Photos, request: Request, body: [u8]) -> Text {
  claim if succeeds and request is :lost(id) { recorder.report(link.site, id, :lost) returned _ }
  claim if succeeds and request is :closed(id) {
    recorder.report(link.site, id, :closed) returned _
  }

  // The digest that a request gives is the one that its upload has to have.
  claim before Photos.commit_part(_, _, meant, _, _) {
    request is :part(_, _, _, given) and meant == given
  }

  claim before Photos.finish(_, _, meant) { request is :finish(_, given) and meant == given }
  claim before Photos.delete(_, _, meant) { request is :delete(_, given) and meant == given }

  // **Late requests.** An abandoned connection can't make an upload, or remove one.
  claim before begin_upload(_, _, _) { last recorder.is_abandoned returned false }
  claim before Photos.delete(_, _, _) { last recorder.is_abandoned returned false }
  claim never uses Catalog.begin except [begin_upload]

  site = link.site
  match request {
    :begin(_, _, _) | :delete(_, _) if recorder.is_abandoned(link) => fail Rejection.abandoned
    :begin(name, size, digest) => {
      upload = begin_upload(UploadKey { site, name }, size, digest)
      gaps = upload.gaps.map(gap => "{gap.start}-{gap.end}")
      return "OK gaps={if gaps.is_empty() { "none" } else { gaps.join(",") }}"
    }
    :part(name, span, digest, meant) => {
      if sha256.sha256(body) != digest { fail Rejection.digest }
      receipt = photos.commit_part(UploadKey { site, name }, meant, span, body)
      return "OK committed={receipt.committed} missing={receipt.missing}"
    }
    :finish(name, meant) => photos.finish(UploadKey { site, name }, meant)
    :delete(name, meant) => photos.delete(UploadKey { site, name }, meant)
    :ping => {}
    :lost(id) | :closed(id) if id == link.id => fail Rejection.bad
    :lost(id) => recorder.report(site, id, :lost)
    :closed(id) => recorder.report(site, id, :closed)
    :trial(kind) => return "OK target={trial_grants.grant(edit link, kind)}"
  }

  "OK"
}

fn begin_upload(key: UploadKey, size: UploadSize, digest: Digest) -> Upload {
  claim before Catalog.begin(_, begun, _, _) { begun == key }

  database.change(rules.no_caller(), (state, _) => state.catalog.begin(key, size, digest))
}
