// Why a request was rejected. The caller gets "ERR" and the case's name.
pub table Rejection | ends_connection: Bool {
  bad               | true  // It isn't a well-formed request for this kind of caller.
  denied            | true  // The token is wrong.
  down              | true  // The server couldn't finish it, and it may or may not have taken effect.
  missing           | false  // The site has no such connection.
}
