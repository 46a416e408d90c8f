// Writes a PNG file a band at a time, from a template and a variant's own pixels.
import /src/ranges { Range }
import /src/zlib/adler { Checksum }
import /src/zlib/deflate { Coder }
import ./filter { slack }
import ./line_pair { LinePair }
import ./picture { Picture }
import ./template { Band, Template }

// A file is passed on in multiples of this size. The kernel is slower with less, or with uneven
// pieces, and a batch of larger buffers wouldn't stay in the cache.
const block_size = 64 * 1024

pub type Encoder {
  pair: LinePair,
  coder: Coder? = none,
  checksum: Checksum,
  out: List<u8>,  // Its first `size` bytes are waiting to be passed on.
  size: Size,
}

pub fn Encoder.new(shared: Template) -> Encoder {
  Encoder {
    pair: LinePair(shared.form),
    checksum: adler.of([]),
    out: shared.head,
    size: shared.head.size,
  }
}

// The template's bands have to be written in order. `draw(y, line)` sets the color of each pixel
// that the template says may change, and `add` gets the pieces of the file.
pub fn Encoder.write_band<E>(
  edit self,
  band: Band,
  edit scratch: List<u8>,
  draw: fn(Size, edit [u8]),
  add: fn([u8]) fails E,
) {
  own_size = band.stretches.sum(stretch => stretch.own_size)
  scratch.grow_to(own_size + slack, 0)
  @filter_own(band, edit scratch, draw)
  if own_size > 0 {
    if edit @coder is some(coder) {
      coder.adapt(scratch[..own_size])
    } else {
      @coder = Coder(scratch[..own_size])
    }
  }

  var shared_start: Size = 0, own_start: Size = 0
  for stretch in band.stretches {
    @put(band.chunks[shared_start..stretch.chunk_end], add)
    @checksum = @checksum.then(stretch.checksum)
    shared_start = stretch.chunk_end

    if stretch.own_size > 0 and @coder is some(coder) {
      own = scratch[own_start..][..stretch.own_size]
      template.put_data(coder, own, edit @out, edit @size)
      @checksum = @checksum.then(adler.of(own))
      own_start += own.size
    }
  }
}

fn Encoder.filter_own(edit self, band: Band, edit out: [u8], draw: fn(Size, edit [u8])) {
  step = @pair.step
  var size: Size = 0
  for i, row in band.rows {
    @pair.advance()
    edit line = @pair.line()
    var copied = 0
    for range in row.kept {
      line[range.start * step..range.end * step].copy_from(
        row.bytes[copied..][..range.size() * step]
      )
      copied += range.size() * step
    }

    draw(band.top + i, edit line)
    @pair.filter(band.filter, row.own, edit out, edit size)
  }
}

// Passes on every whole block, straight from `bytes` where it can.
fn Encoder.put<E>(edit self, bytes: [u8], add: fn([u8]) fails E) {
  first = bytes.first_items(if @size == 0 { 0 } else { max(block_size - @size, 0) })
  @keep(first)
  if @size >= block_size {
    ready = @size - @size % block_size
    add(@out[..ready])
    @out.copy_items(ready, 0, @size - ready)
    @size -= ready
    return @put(bytes[first.size..], add)
  }

  rest = bytes[first.size..]
  direct = rest.size - rest.size % block_size
  if direct > 0 { add(rest[..direct]) }
  @keep(rest[direct..])
}

fn Encoder.keep(edit self, bytes: [u8]) {
  @out.grow_to(@size + bytes.size, 0)
  @out[@size..][..bytes.size].copy_from(bytes)
  @size += bytes.size
}

pub fn Encoder.finish<E>(take self, add: fn([u8]) fails E) {
  @keep(template.chunk("IDAT", deflate.trailer(@checksum)) + template.chunk("IEND", []))
  add(@out[..@size])
}

pub fn encode(image: Picture) -> List<u8> {
  shared = Template(image, List.filled(image.form.height, List<Range>()))
  var file = List<u8>(), encoder = Encoder(shared), scratch = List<u8>()
  for band in shared.bands {
    encoder.write_band(band, edit scratch, (_, edit _line) => {}, piece => file.extend(piece))
  }

  encoder.finish(piece => file.extend(piece))
  file
}
