// Saves each shade's full picture and listings as they're made, on all cores.
part of main

// It drops the product, whose memory is then free for the sheet.
fn save_variants(options: Options, take product: Product, wanted: [Shade]) -> List<Variant> {
  proved require shades.are_numbered(wanted)

  claim if succeeds { variant.are_variants(result, wanted, product) }

  folder = io.Folder.open_to_edit(options.out.path())
  batches = batching.batches(wanted, cores.count(), product.shrinker.drafts_size())
  made = cores.map(batches, batch => {
    var files = List<Output>()
    save_batch(folder, product, batch, edit files)
  })

  prove every i, batch in batches { variant.are_variants(made[i], batch.shades, product) }
  sorted = batching.in_list_order(made)
  proof batching.no_shade_is_lost(product, wanted, batches, made, sorted)
  sorted
}

// A picture that's still under a temporary name. It has no buffer, since its pieces come in blocks.
data Output { shade: Shade, file: FileId, size: Size = 0 }

fn save_piece(folder: io.Folder, edit files: [Output], shade: Shade, piece: [u8]) {
  // A piece goes on the end of its own shade's file.
  claim before OpenFile.write_at(file, at, bytes) {
    bytes == piece and any output in old files {
      output.shade == shade and output.file == file and output.size == at
    }
  }

  claim if succeeds {
    OpenFile.write_at.calls.size == 1 and any i, output in old files {
      output.shade == shade
        and files[i].size == output.size + piece.size
        and files == (old files).with_item_at(i, Output { ..output, size: files[i].size })
    }
  }

  edit output = files.first_where(open => open.shade == shade) else panic("each shade has a file")
  OpenFile.write_at(output.file, output.size, piece) catch reason {
    fail folder.error(shade.file_name(), reason)
  }

  output.size += piece.size
}

// A batch's variants are made together, so all of their files have to be open at once. This can't
// be a loop, since a file is only open inside the closure that `save_picture` calls, and is thrown
// away if that fails. So each call opens one more file and goes on inside its closure, and the
// innermost one makes the variants. `files` are those that are open so far.
fn save_batch(
  folder: io.Folder,
  product: Product,
  batch: Batch,
  edit files: List<Output>,
) -> List<Variant> {
  claim if succeeds { variant.are_variants(result, batch.shades, product) }
  claim before save_picture(_, shade, _) {
    product.outputs.has_full_picture and batch.shades.has(shade)
  }

  claim before save_listing(_, shade, wanted, _) {
    batch.shades.has(shade) and product.outputs.listings.has(wanted)
  }

  next = if product.outputs.has_full_picture { batch.shades.get(files.size) } else { none }
  shade = next else return variant.make(
    product,
    batch,
    (owner, piece) => save_piece(folder, edit files, owner, piece),
    (owner, wanted, file) => save_listing(folder, owner, wanted, file),
  )

  save_picture(folder, shade, output => {
    files.push(output)
    save_batch(folder, product, batch, edit files)
  })
}

// The file gets its shade's name once `write` has filled it. The claims leave out the files that
// `write` opens, since those come through here too.
fn save_picture(
  folder: io.Folder,
  shade: Shade,
  write: fn(Output) -> List<Variant> fails io.Error,
) -> List<Variant> {
  claim before file_changes.with_uncommitted_file_in(_, name, _, _) {
    name == shade.file_name()
  } except [write]

  claim before file_changes.PendingFile.commit_unsynced(pending) {
    any fill(output, _) returned _ { output.shade == shade and output.file == pending.file }
  } except [write]

  file_changes.with_uncommitted_file_in(
    folder,
    shade.file_name(),
    SaveOptions { mode: 0o666 },
    pending => {
      made = fill(Output { shade, file: pending.file }, write)
      pending.commit_unsynced()  // Outputs can be made again, so saves don't wait for the disk.
      made
    },
  )
}

// `write` is called through this so that a claim can say which file it got.
fn fill(output: Output, write: fn(Output) -> List<Variant> fails io.Error) -> List<Variant> {
  write(output)
}

// As with a full picture, the file gets its name once it's whole, and no link is followed.
fn save_listing(folder: io.Folder, shade: Shade, wanted: Listing, file: [u8]) {
  folder.save(wanted.path_for(shade), file, durable: false)
}
