// Reads a zlib stream (RFC 1950).
import ./adler
import ./blocks { Damaged, Decoder }

// Fails if the stream holds more than `limit` bytes. Memory is only taken as they arrive.
pub fn decompress(stream: [u8], limit: Size) -> List<u8> fails Damaged {
  header = stream.be16(0) else fail Damaged {}
  is_plain_deflate = (header & 0x8f20) == 0x0800 and header % 31 == 0
  if not is_plain_deflate { fail Damaged {} }

  var decoder = Decoder(16, limit)
  while not decoder.is_done { decoder.read_block(stream) }
  if stream.be32(decoder.position.ceil_div(8)) != adler.of(decoder.bytes()).value() {
    fail Damaged {}
  }

  decoder.into_bytes()
}
