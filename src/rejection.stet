// Why a request was rejected. The caller gets "ERR" and the case's name.
pub table Rejection | ends_connection: Bool {
  bad               | true   // It isn't a well-formed request for this kind of caller.
  denied            | true   // The token is wrong.
  down              | true   // The server failed, and it may or may not have taken effect.
  missing           | false  // There's no such site, or the site has no such connection or upload.
  conflict          | false  // An upload of that name has another size or digest.
  quota             | false  // The site has too many uploads, or they're too large.
  range             | false  // The part goes past the end of its upload.
  scattered         | false  // The part would leave its upload with too many gaps.
  digest            | false  // The bytes don't match their digest, or their file is gone.
  incomplete        | false  // The upload still has gaps.
  abandoned         | false  // It's a BEGIN or DELETE on a connection reported lost or closed.
  undue             | false  // That kind of trial isn't due, or this connection can't become one.
}
