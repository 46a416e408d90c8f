// Reads a zlib stream (RFC 1950), on all cores if it's long.
//
// Each core finds a block in its share of the stream, and reads on from there with zeros for the
// window that it can't know yet. That makes some bytes wrong, but matches copy fewer and fewer of
// those. So its start is then read again with the real window, just until the two readings agree.
import parallel
import ./adler
import ./blocks { Damaged, Decoder, window_size }

// A core gets at least this much of a stream, so that what's read twice is a small part of it.
const share_bytes = 1 << 20

const max_shares = 16

// Few writers make blocks of more bits than this, so a search for one stops there.
const max_search = 8 * 256 * 1024

// No more than this is reserved on the word of `limit`, which a damaged file may overstate.
const max_reserve = 1 << 26

// Its own bytes are those from `start` on.
pub data Piece { bytes: List<u8>, start: Size }

pub fn Piece.own(self) -> [u8] { @bytes[@start..] }

// Fails if the stream holds more than `limit` bytes. Memory is only taken as they arrive.
pub fn decompress(stream: [u8], limit: Size) -> List<u8> fails Damaged {
  joined(in_pieces(stream, limit))
}

pub fn joined(pieces: [Piece]) -> List<u8> {
  var bytes = List<u8>()
  for piece in pieces { bytes.extend(piece.own()) }
  bytes
}

// The same as `decompress`, but it leaves the bytes where each core put them.
pub fn in_pieces(stream: [u8], limit: Size, min_share: Size = share_bytes) -> List<Piece>
    fails Damaged {
  header = stream.be16(0) else fail Damaged {}
  is_plain_deflate = (header & 0x8f20) == 0x0800 and header % 31 == 0
  if not is_plain_deflate { fail Damaged {} }

  drafts = read_drafts(stream, limit, (stream.size / min_share).clamp(1, max_shares))
  var pieces = List<Piece>(), room = limit, current = Decoder(first_block, [], limit)
  for draft in take drafts {
    // A draft is used only if the blocks before it really end where it starts.
    current.read_to(stream, draft.position)
    if current.is_done or current.position != draft.position { continue }

    var next = take draft.decoder
    if draft.position > first_block {
      if current.window().size < window_size { continue }
      mend(edit next, stream, draft.position, current.window())
    }

    pieces.push(finish(replace(edit current, next), edit room))
    current.set_limit(room)
  }

  current.read_to(stream, Int.max_value())
  stated = stream.be32(current.position.ceil_div(8))
  pieces.push(finish(current, edit room))

  var checksum = adler.of([])
  for part in parallel.map(pieces, piece => adler.of(piece.own())) {
    checksum = checksum.then(part)
  }

  if stated != checksum.value() { fail Damaged {} }
  pieces
}

fn finish(take decoder: Decoder, edit room: Size) -> Piece {
  start = decoder.start
  piece = Piece { bytes: decoder.into_bytes(), start }
  room = Size.of(room - piece.own().size) else fail Damaged {}
  piece
}

// The bit after zlib's header.
const first_block = 16

// Blocks that were read from `position`, with a window that may have been wrong.
data Draft { position: Size, decoder: Decoder }

// A share that can't be read gets no draft. If it's really damaged, reading in order finds that.
fn read_drafts(stream: [u8], limit: Size, shares: Size) -> List<Draft> {
  share = 8 * stream.size / shares
  starts = parallel
    .filled_by(shares, i => {
      if i == 0 {
        first_block
      } else {
        blocks.likely_start(stream, i * share, i * share + min(share / 4, max_search))
      }
    })
    .filter_map(start => start)

  // DEFLATE never shrinks anything by more than 1032 times.
  expected = min(limit / shares, 1032 * (share / 8))
  var drafts = List<Draft>()
  for draft in take parallel.filled_by(starts.size, i => {
    read_draft(stream, starts[i], starts.get(i + 1) else Int.max_value(), expected)
  }) {
    if take draft is some(read) { drafts.push(read) }
  }

  // By its end a draft is nearly always right, so its window can mend the next one already.
  windows = drafts.map(draft => (draft.decoder.position, copy draft.decoder.window()))
  drafts.parallel_each((i, edit draft) => {
    if windows.get(i - 1) is some((end, window))
        and end == draft.position
        and window.size == window_size {
      mend(edit draft.decoder, stream, draft.position, window)
    }
  })

  drafts
}

// It gives up on a share that holds far more than `expected`, so that drafts can't waste memory.
fn read_draft(stream: [u8], from: Size, to: Int, expected: Size) -> Draft? {
  window = List.filled(if from == first_block { 0 } else { window_size }, u8(0))
  var decoder = Decoder(from, window, 4 * expected + window_size)
  decoder.reserve(min(expected + expected / 4 + 4 * window_size, max_reserve))
  decoder.read_to(stream, to) catch _ { return none }
  Draft { position: from, decoder }
}

// Makes `draft`, which began at `position`, what it would have been with this window.
fn mend(edit draft: Decoder, stream: [u8], position: Size, window: [u8]) {
  require window.size == window_size

  var again = Decoder(position, window, draft.bytes().size)
  while again.position < draft.position
      and not draft.bytes()[..again.bytes().size].ends_with(again.window()) {
    again.read_block(stream) catch _ { panic("these blocks have been read before") }
  }

  draft.replace_start(again.bytes())
}
