// Writes a PNG file a band at a time, from a template and a variant's own bytes.
import /src/ranges { Range }
import /src/zlib/adler { Checksum }
import /src/zlib/deflate { Coder }
import ./layout { woven }
import ./picture { Picture }
import ./template { Band, Template }

// A file is passed on in multiples of this size. The kernel is slower with less, or with uneven
// pieces, and a batch of larger buffers wouldn't stay in the cache.
const block_size = 64 * 1024

pub type Encoder {
  coder: Coder? = none,
  checksum: Checksum,
  out: List<u8>,  // Its first `size` bytes are waiting to be passed on.
  size: Size,
  // what was compressed for each band so far, in order. That the file holds this is only tested.
  pub readonly contents: ProofOnly<List<List<u8>>> = proof_only([]),
}

pub fn Encoder.new(shared: Template) -> Encoder {
  Encoder { checksum: adler.of([]), out: shared.head, size: shared.head.size }
}

// The template's bands have to be written in order. `own` is what a Canvas has filtered for this
// one, and `add` gets the pieces of the file.
pub fn Encoder.write_band<E>(edit self, band: Band, own: [u8], add: fn([u8]) fails E) {
  claim if succeeds { @contents == old @contents + [woven(band.stretches, own)] }

  if not own.is_empty() {
    if edit @coder is some(coder) { coder.adapt(own) } else { @coder = Coder(own) }
  }

  var shared_start: Size = 0, own_start: Size = 0
  spec var content = List<u8>()
  for done, stretch in band.stretches {
    invariant own_start == band.stretches[..done].sum(earlier => earlier.own_size)

    @put(band.chunks[shared_start..stretch.chunk_end], add)
    @checksum = @checksum.then(stretch.checksum)
    shared_start = stretch.chunk_end
    spec content += stretch.bytes

    bytes = own[own_start..][..stretch.own_size]
    if not bytes.is_empty() and @coder is some(coder) {
      template.put_data(coder, bytes, edit @out, edit @size)
      @checksum = @checksum.then(adler.of(bytes))
      own_start += bytes.size
      spec content += bytes
    }
  }

  @contents = proof_only(@contents + [content])
}

// Passes on every whole block, straight from `bytes` where it can.
fn Encoder.put<E>(edit self, bytes: [u8], add: fn([u8]) fails E) {
  claim @contents == old @contents and identical(@coder, old @coder)

  var rest = bytes
  while @size > 0 {
    first = rest.first_items(max(block_size - @size, 0))
    @keep(first)
    rest = rest[first.size..]
    if @size < block_size { return }

    ready = @size - @size % block_size
    add(@out[..ready])
    @out.copy_items(ready, 0, @size - ready)
    @size -= ready
  }

  direct = rest.size - rest.size % block_size
  if direct > 0 { add(rest[..direct]) }
  @keep(rest[direct..])
}

fn Encoder.keep(edit self, bytes: [u8]) {
  @out.grow_to(@size + bytes.size, 0)
  @out[@size..][..bytes.size].copy_from(bytes)
  @size += bytes.size
}

pub fn Encoder.finish<E>(take self, add: fn([u8]) fails E) {
  @keep(template.chunk("IDAT", deflate.trailer(@checksum)) + template.chunk("IEND", []))
  add(@out[..@size])
}

pub fn encode(image: Picture) -> List<u8> {
  shared = Template(image, List.filled(image.form.height, List<Range>()))
  var file = List<u8>(), encoder = Encoder(shared)
  for band in shared.bands { encoder.write_band(band, [], piece => file.extend(piece)) }
  encoder.finish(piece => file.extend(piece))
  file
}
