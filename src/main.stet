// The command. Only this module touches files.
import cli
import cores
import file_changes { SaveOptions }
import io
import parallel
import printf
import system { FileId, OpenFile }
import ./batching { Batch }
import ./flags { Limits }
import ./layer_views { View }
import ./leftovers
import ./listing { Background, Listing, Listings, Outputs }
import ./png/decoder
import ./png/encoder
import ./png/picture { Picture }
import ./product { BadCrop, BadMask, Product, masked_in }
import ./region { Region }
import ./report { Report }
import ./shades { Shade }
import ./sheet
import ./variant { Variant }

type Difference = F64 where it.is_finite() and it >= 0.0, "has to be 0 or more"

// Recolors one product photo into a range of shades.
data Options {
  photo: cli.File,   // the product photo, as a PNG in sRGB
  mask: cli.File,    // a PNG of the same size: white on the lipstick, and black elsewhere
  shades: cli.File,  // a CSV file with the columns name, color and finish
  out: cli.File,     // the folder to write to
  // flag a variant that's further than this from its target (CIEDE2000)
  tolerance: Difference = 1.0,
  similar: Difference = 2.0,  // flag two variants that are closer than this (CIEDE2000)
  layers: Bool,               // also write pictures of the separated layers
  // also write each shade at up to eight sizes, each WxH or WxH:LEFT,TOP,WIDTH,HEIGHT for a crop
  listings: Listings,
  background: Background?,  // the color around a listing and behind it, which is white by default
  only_listings: Bool,  // leave out the full pictures
  clean: Bool,  // remove the files that are named like pictures, and that this run doesn't write
}
  where background is none or not listings.is_empty(), "--background needs a --listing",
    not only_listings or not listings.is_empty(), "--only-listings needs a --listing"

Options is cli.Cli {
  photo as "PHOTO",
  mask as "MASK",
  shades as "SHADES",
  out as "-o --out FOLDER",
  listings as "--listing SIZE",
  background as "--background COLOR"
}

fn Options.outputs(self) -> Outputs {
  Outputs {
    listings: @listings,
    background: @background else Background {},
    has_full_picture: not @only_listings,
  }
}

data BadInput { message: Text }

fn bad_input(file: cli.File, reason: Str) -> BadInput {
  BadInput { message: "{file.text()}: {reason}" }
}

fn read_input(file: cli.File) -> List<u8> {
  io.read(file.path()) catch e { fail BadInput { message: e.unquoted() } }
}

fn read_shades(file: cli.File) -> List<Shade> {
  bytes = read_input(file)
  shades.parse(bytes) catch e { fail bad_input(file, e.reason) }
}

// The two files are decoded side by side. If both are bad, it's the photo that's named.
fn read_product(options: Options) -> Product {
  claim if succeeds { result.outputs == options.outputs() }

  var photo_file = read_input(options.photo)
  var mask_file = read_input(options.mask) catch unreadable {
    _ = decode_photo(options.photo, photo_file)
    fail unreadable
  }

  (photo, mask) = parallel.both_complete(
    () => decode_photo(options.photo, photo_file.take()),
    () => decode_mask(options.mask, mask_file.take()),
  )

  Product(photo, mask, options.outputs()) catch failure {
    fail match failure {
      BadMask(e) => bad_input(options.mask, e.reason)
      BadCrop(e) => BadInput { message: "--listing {e.listing.size_name()}: {e.reason}" }
    }
  }
}

fn decode_photo(file: cli.File, take bytes: List<u8>) -> Picture {
  decoder.decode(bytes) catch problem { fail bad_input(file, problem.message) }
}

fn decode_mask(file: cli.File, take bytes: List<u8>) -> Region {
  (form, rows) = decoder.decode_with(bytes, masked_in) catch problem {
    fail bad_input(file, problem.message)
  }

  Region { width: form.width, rows }
}

fn Options.output(self, name: Str) -> Path { "{@out.path()}/{name}" }

fn Options.listing_output(self, wanted: Listing, shade: Shade) -> Path {
  "{@out.path()}/{wanted.size_name()}/{shade.file_name()}"
}

// `path` may be in a size's folder.
fn Options.output_at(self, path: Str) -> Path {
  @out.path().inside(path) else panic("it's made of files' names")
}

// Whether this path has been found not to lead to any of the inputs.
spec fn is_cleared(options: Options, path: Path) -> Bool {
  io.is_same_file(options.photo.path(), path) returned false
    and io.is_same_file(options.mask.path(), path) returned false
    and io.is_same_file(options.shades.path(), path) returned false
}

spec fn are_listings_cleared(options: Options, wanted: [Shade]) -> Bool {
  every each in options.listings {
    every shade in wanted { is_cleared(options, options.listing_output(each, shade)) }
  }
}

// `output_names` are the files that go in the output folder itself.
fn protect_inputs(options: Options, output_names: [Text], wanted: [Shade]) {
  claim if succeeds {
    every name in output_names { is_cleared(options, options.output(name)) }
  }

  claim if succeeds { are_listings_cleared(options, wanted) }

  for name in output_names {
    protect_from(options, options.output(name), overwriting(name))
  }

  for each in options.listings {
    for shade in wanted {
      protect_from(options, options.listing_output(each, shade), overwriting(each.path_for(shade)))
    }
  }
}

fn overwriting(name: Str) -> Text { "the output {name} would overwrite it" }

fn protect_from(options: Options, output: Path, threat: Str) {
  claim if succeeds { is_cleared(options, output) }

  for input in [options.photo, options.mask, options.shades] {
    if io.is_same_file(input.path(), output) {
      fail bad_input(input, "{threat}, so choose another --out")
    }
  }
}

// `names` are the pictures that go in the output folder itself.
fn own_pictures(options: Options, names: [Text], wanted: [Shade]) -> Set<Text> {
  claim every name in names { result.has(name) }
  claim every each in options.listings {
    every shade in wanted { result.has(each.path_for(shade)) }
  }

  var own = Set.of(names)
  for each in options.listings {
    for shade in wanted { own.add(each.path_for(shade)) }
  }

  own
}

// What `--clean` found, as paths within the output folder.
data Cleanup {
  own: Set<Text>,            // the pictures that this run writes
  files: List<Text>,         // the other files that are named like pictures
  size_folders: List<Text>,  // Each goes only if it ends up empty.
}

// It's refused if a leftover is one of the inputs.
fn plan_cleanup(options: Options, take own: Set<Text>) -> Cleanup {
  claim if succeeds {
    every name in result.size_folders { leftovers.is_size_name(name) }
  }

  claim if succeeds {
    every path in result.files {
      leftovers.is_picture_path(path)
        and not own.has(path)
        and is_cleared(options, options.output_at(path))
    }
  }

  folder = io.Folder.open_to_read(options.out.path())
  var paths = folder.list_names()

  // A disk that ignores case may list the folder for 7x7 as 7X7.
  for each in options.listings { paths.push_unique(each.size_name()) }
  size_folders =
    paths.filter(name => leftovers.is_size_name(name) and folder.stat(name)?.kind == :folder)
  for size in size_folders {
    paths += folder.list_names(size).map(name => "{size}/{name}")
  }

  var files = List<Text>()
  for path in paths {
    if not leftovers.is_picture_path(path) or own.has(path) { continue }
    if folder.stat(path)?.kind == :file {
      protect_from(options, options.output_at(path), "--clean would remove it as {path}")
      files.push(path)
    }
  }

  Cleanup { own, files, size_folders }
}

// Returns how many pictures it removed.
fn clean_up(options: Options, plan: Cleanup) -> Size {
  claim before io.Folder.remove(_, path, _) { plan.files.has(path) }
  claim before io.Folder.remove_folder_if_empty(_, name, _) { plan.size_folders.has(name) }

  folder = io.Folder.open_to_edit(options.out.path())

  // A disk that ignores case may have saved the new 01-rose.png as the old 01-Rose.png.
  saved = Set.of(plan.own.filter_map(path => file_identity(folder, path)))
  stale = plan.files.filter(path => file_identity(folder, path) is some(id) and not saved.has(id))
  for path in stale { folder.remove(path, durable: false) }
  for size in plan.size_folders { _ = folder.remove_folder_if_empty(size, durable: false) }
  stale.size
}

// It's the same under all of a file's names, and none unless there's a regular file at `path`.
fn file_identity(folder: io.Folder, path: Str) -> (Int, Int)? {
  found = try folder.stat(path)
  if found.kind is :file { (found.device, found.inode) } else { none }
}

// It drops the product, whose memory is then free for the sheet.
fn save_variants(options: Options, take product: Product, wanted: [Shade]) -> List<Variant> {
  proved require shades.are_numbered(wanted)

  claim if succeeds { variant.are_variants(result, wanted, product) }

  folder = io.Folder.open_to_edit(options.out.path())
  batches = batching.batches(wanted, cores.count(), product.shrinker.drafts_size())
  made = cores.map(batches, batch => {
    var files = List<Output>()
    save_batch(folder, product, batch, edit files)
  })

  prove every i, batch in batches { variant.are_variants(made[i], batch.shades, product) }
  sorted = batching.in_list_order(made)
  proof batching.no_shade_is_lost(product, wanted, batches, made, sorted)
  sorted
}

// A picture that's still under a temporary name. It has no buffer, since its pieces come in blocks.
data Output { shade: Shade, file: FileId, size: Size = 0 }

fn save_piece(folder: io.Folder, edit files: [Output], shade: Shade, piece: [u8]) {
  // A piece goes on the end of its own shade's file.
  claim before OpenFile.write_at(file, at, bytes) {
    bytes == piece and any output in old files {
      output.shade == shade and output.file == file and output.size == at
    }
  }

  claim if succeeds {
    OpenFile.write_at.calls.size == 1 and any i, output in old files {
      output.shade == shade
        and files[i].size == output.size + piece.size
        and files == (old files).with_item_at(i, Output { ..output, size: files[i].size })
    }
  }

  edit output = files.first_where(open => open.shade == shade) else panic("each shade has a file")
  OpenFile.write_at(output.file, output.size, piece) catch reason {
    fail folder.error(shade.file_name(), reason)
  }

  output.size += piece.size
}

// `files` are open for the batch's first shades, and each call opens one more.
fn save_batch(
  folder: io.Folder,
  product: Product,
  batch: Batch,
  edit files: List<Output>,
) -> List<Variant> {
  claim if succeeds { variant.are_variants(result, batch.shades, product) }
  claim before save_picture(_, shade, _) {
    product.outputs.has_full_picture and batch.shades.has(shade)
  }

  claim before save_listing(_, shade, wanted, _) {
    batch.shades.has(shade) and product.outputs.listings.has(wanted)
  }

  next = if product.outputs.has_full_picture { batch.shades.get(files.size) } else { none }
  shade = next else return variant.make(
    product,
    batch,
    (owner, piece) => save_piece(folder, edit files, owner, piece),
    (owner, wanted, file) => save_listing(folder, owner, wanted, file),
  )

  save_picture(folder, shade, output => {
    files.push(output)
    save_batch(folder, product, batch, edit files)
  })
}

// The file gets its shade's name once `write` has filled it. The claims leave out the files that
// `write` opens, since those come through here too.
fn save_picture(
  folder: io.Folder,
  shade: Shade,
  write: fn(Output) -> List<Variant> fails io.Error,
) -> List<Variant> {
  claim before file_changes.with_uncommitted_file_in(_, name, _, _) {
    name == shade.file_name()
  } except [write]

  claim before file_changes.PendingFile.commit_unsynced(pending) {
    any fill(output, _) returned _ { output.shade == shade and output.file == pending.file }
  } except [write]

  file_changes.with_uncommitted_file_in(
    folder,
    shade.file_name(),
    SaveOptions { mode: 0o666 },
    pending => {
      made = fill(Output { shade, file: pending.file }, write)
      pending.commit_unsynced()  // Outputs can be made again, so saves don't wait for the disk.
      made
    },
  )
}

// `write` is called through this so that a claim can say which file it got.
fn fill(output: Output, write: fn(Output) -> List<Variant> fails io.Error) -> List<Variant> {
  write(output)
}

// As with a full picture, the file gets its name once it's whole, and no link is followed.
fn save_listing(folder: io.Folder, shade: Shade, wanted: Listing, file: [u8]) {
  folder.save(wanted.path_for(shade), file, durable: false)
}

spec fn is_report_of_run(results: Report, options: Options) -> Bool {
  identical(results.limits, Limits { tolerance: options.tolerance, similar: options.similar })
    and any save_variants(_, _, wanted) returned made {
      identical(made, results.variants) and any read_shades(_) returned listed { listed == wanted }
    }
}

spec fn are_cautions_of_run(cautions: [Text]) -> Bool {
  any read_product(_) returned product { cautions == product.cautions() }
}

spec fn is_own_picture(options: Options, wanted: [Shade], path: Str) -> Bool {
  (options.layers and any view in View.all { path == view.file_name() })
    or (not options.only_listings and any shade in wanted { path == shade.file_name() })
    or any each in options.listings {
      any shade in wanted { path == each.path_for(shade) }
    }
}

fn run(options: Options) {
  // No file is written or removed unless it was first found not to be an input.
  claim before io.save(path, _, _) { is_cleared(options, path) }
  claim before io.remove(path, _) { is_cleared(options, path) }
  claim before io.Folder.remove(_, path, _) { is_cleared(options, options.output_at(path)) }
  claim before save_variants(_, product, wanted) {
    product.outputs == options.outputs() and are_listings_cleared(options, wanted)
  }

  claim before save_variants(_, product, wanted) {
    if product.outputs.has_full_picture {
      every shade in wanted { is_cleared(options, options.output(shade.file_name())) }
    }
  }

  // Nothing is made, written or removed until the photo, the mask and the crops are accepted.
  claim before io.make_folders(_, _) { read_product returned _ }
  claim before io.remove(_, _) { read_product returned _ }
  claim before io.save(_, _, _) { read_product returned _ }
  claim before save_variants(_, _, _) { read_product returned _ }

  // Only `--clean` removes leftovers, once all the pictures are saved and before the sheet is made.
  claim before clean_up(_, _) {
    options.clean and save_variants returned _ and sheet.page never called
  }

  claim if succeeds and options.clean { clean_up returned _ }
  claim never uses io.Folder.remove except [clean_up]
  claim never uses io.Folder.remove_folder_if_empty except [clean_up]

  // What goes is named like a picture or a size, and isn't one of the run's own.
  claim before io.Folder.remove_folder_if_empty(_, name, _) { leftovers.is_size_name(name) }
  claim before io.Folder.remove(_, path, _) {
    leftovers.is_picture_path(path)
      and any save_variants(_, _, wanted) returned _ { not is_own_picture(options, wanted, path) }
  }

  // The pictures go in the folder that was checked.
  claim before io.Folder.open_to_edit(path) { path == options.out.path() }

  claim never uses files except [
    files.read,
    io.make_folders,
    io.save,
    io.remove,
    io.Folder.open_to_edit,
    save_picture,
    save_piece,
    save_listing,
    io.Folder.remove,
    io.Folder.remove_folder_if_empty,
  ]

  // The sheet and the printed lines are of all that was made, by the user's own limits.
  claim before sheet.page(results, _, _) { is_report_of_run(results, options) }
  claim before Report.lines(results) { is_report_of_run(results, options) }
  claim if succeeds {
    any sheet.page(_, _, _) returned page {
      any io.save(path, bytes, _) returned _ {
        path == options.output(sheet.file_name) and bytes == page.text()
      }
    }
  }

  // The photo's own cautions go on that sheet, and are logged.
  claim before sheet.page(_, cautions, _) { are_cautions_of_run(cautions) }
  claim if succeeds {
    any log_cautions(cautions) returned _ { are_cautions_of_run(cautions) }
  }

  wanted = read_shades(options.shades)
  product = read_product(options)
  views = View.all.filter(_ => options.layers)
  pictures = if options.only_listings { [] } else { wanted.map(shade => shade.file_name()) }
  names = pictures + views.map(view => view.file_name())
  prove every view in views { names.has(view.file_name()) }
  prove every view in View.all {
    if options.layers { names.has(view.file_name()) }
  }

  prove every shade in wanted { options.only_listings or names.has(shade.file_name()) }
  protect_inputs(options, names + [sheet.file_name], wanted)
  prove every name in names { is_cleared(options, options.output(name)) }
  prove every view in views { is_cleared(options, options.output(view.file_name())) }

  io.make_folders(options.out.path())
  cleanup = if options.clean {
    plan_cleanup(options, own_pictures(options, names, wanted))
  } else {
    none
  }

  // The sheet goes first and comes back last, so a run that stops leaves none that's out of date.
  io.remove(options.output(sheet.file_name))
  for each in options.listings {
    io.make_folders(options.output(each.size_name()), durable: false)
  }

  for view in views {
    io.save(options.output(view.file_name()), encoder.encode(view.picture(product)), durable: false)
  }

  cautions = product.cautions()
  variants = save_variants(options, product, wanted)
  removed = if cleanup is some(plan) { clean_up(options, plan) } else { none }
  results = Report(variants, Limits { tolerance: options.tolerance, similar: options.similar })
  page = sheet.page(results, cautions, options.outputs())
  io.save(options.output(sheet.file_name), page.text(), durable: false)

  var printed = results.lines().map(line => "{printf.replace_control_chars(line)}\n").join("")
  if removed is some(count) { printed.add("Removed {count.with_noun("old picture")}\n") }
  io.write_stdout(printed) catch lost {
    log_cautions(cautions)
    fail lost
  }

  log_cautions(cautions)
}

fn log_cautions(cautions: [Text]) {
  for caution in cautions { Log.line("shades: {system.unquoted_line(caution)}") }
}

fn main() -> u8 {
  cores.use_huge_pages()
  options = cli.read<Options>("shades") catch e { return cli.report(e) }
  run(options) catch failure {
    return match failure {
      BadInput(e) => io.report(2, "shades: {system.unquoted_line(e.message)}")
      io.Error(e) if e.reason is :closed => 141  // as other commands do after `| head`
      io.Error(e) => io.report(3, "shades: the output is incomplete: {e}")
    }
  }

  0
}
