// Which bytes of one upload have been committed. Parts are ranges of bytes and aren't numbered,
// because the advised size can change between a part and its retry.
import server/store

pub const max_upload_size = 4 << 30

pub type Offset = Int where 0 <= it <= max_upload_size
pub type UploadSize = Int where 1 <= it <= max_upload_size
pub type Digest = [u8; 32]  // SHA-256

// From `start` up to, but not including, `end`.
pub data Span { start: Offset, end: Offset } where start < end

pub fn Span.size(self) -> Offset { @end - @start }

pub type Upload {
  pub readonly size: UploadSize,
  pub readonly digest: Digest,
  pub readonly gaps: List<Span>,  // What's still to come.
  pub readonly is_verified: Bool = false,
}
  // **Whole.** A finished upload has no gaps.
  claim if @is_verified { @gaps.is_empty() }

pub Upload is store.Row

pub fn Upload.new(size: UploadSize, digest: Digest) -> Upload {
  claim result.digest == digest and not result.is_verified
  claim every at: Int {
    times_in(result.gaps, at) == if 0 <= at < size { 1 } else { 0 }
  }

  Upload { size, digest, gaps: [Span { start: 0, end: size }] }
}

pub fn Upload.missing_size(self) -> Size { @gaps.sum(gap => gap.size()) }

// Commits whatever is new in a part, and returns those pieces of it.
pub fn Upload.commit(edit self, part: Span) -> List<Span> {
  // **Once.** A byte leaves the gaps only by being committed, and can't then be committed again.
  claim every at: Int {
    times_in(result, at) + times_in(@gaps, at) == times_in(old @gaps, at)
  }

  // All of the part is then committed, and nothing outside it is touched.
  claim every at: Int {
    if part.start <= at < part.end { times_in(@gaps, at) == 0 } else { times_in(result, at) == 0 }
  }

  claim @is_verified == old @is_verified and @digest == old @digest

  var pieces = List<Span>(), gaps = List<Span>()
  for done, gap in @gaps {
    invariant every at: Int {
      times_in(pieces, at) + times_in(gaps, at) == times_in(@gaps[..done], at)
    }

    start = max(gap.start, part.start)
    end = min(gap.end, part.end)
    if start >= end {
      gaps.push(gap)
    } else {
      pieces.push(Span { start, end })
      if gap.start < start { gaps.push(Span { start: gap.start, end: start }) }
      if end < gap.end { gaps.push(Span { start: end, end: gap.end }) }
    }
  }

  @gaps = gaps
  pieces
}

// Takes the digest of the assembled file, and returns whether that's what the caller promised.
pub fn Upload.verify(edit self, actual: Digest) -> Bool {
  claim result == (@gaps.is_empty() and actual == @digest)
  claim @is_verified == (result or old @is_verified)

  if not @gaps.is_empty() or actual != @digest { return false }
  @is_verified = true
  true
}

spec fn times_in(spans: [Span], at: Int) -> Int { spans.count(span => span.start <= at < span.end) }
