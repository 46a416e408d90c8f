// Reads the list of shades, the photo and the mask, and names the one that's refused.
part of main

data BadInput { message: Text }

fn bad_input(file: cli.File, reason: Str) -> BadInput {
  BadInput { message: "{file.text()}: {reason}" }
}

fn read_input(file: cli.File) -> List<u8> {
  io.read(file.path()) catch e { fail BadInput { message: e.unquoted() } }
}

fn read_shades(file: cli.File) -> List<Shade> {
  claim if succeeds { shades.are_numbered(result) }

  bytes = read_input(file)
  shades.parse(bytes) catch e { fail bad_input(file, e.reason) }
}

// The two files are decoded side by side. If both are bad, it's the photo that's named.
fn read_product(options: Options) -> Product {
  claim if succeeds { result.outputs == options.outputs() }

  var photo_file = read_input(options.photo)
  var mask_file = read_input(options.mask) catch unreadable {
    _ = decode_photo(options.photo, photo_file)
    fail unreadable
  }

  (photo, mask) = parallel.both_complete(
    () => decode_photo(options.photo, photo_file.take()),
    () => decode_mask(options.mask, mask_file.take()),
  )

  Product(photo, mask, options.outputs()) catch failure {
    fail match failure {
      BadMask(e) => bad_input(options.mask, e.reason)
      BadCrop(e) => BadInput { message: "--listing {e.listing.size_name()}: {e.reason}" }
    }
  }
}

fn decode_photo(file: cli.File, take bytes: List<u8>) -> Picture {
  decoder.decode(bytes) catch problem { fail bad_input(file, problem.message) }
}

fn decode_mask(file: cli.File, take bytes: List<u8>) -> Region {
  (form, rows) = decoder.decode_with(bytes, drawn_row) catch problem {
    fail bad_input(file, problem.message)
  }

  Region { width: form.width, rows }
}
