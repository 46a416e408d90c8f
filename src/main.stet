// The command. Only this module touches files, and its parts in command/ share its imports.
part command/options, command/inputs, command/own_files, command/saving, command/cleanup
part proofs/main

import cli
import cores
import file_changes { SaveOptions }
import io
import parallel
import printf
import system { FileId, OpenFile }
import ./batching { Batch }
import ./cautions { Caution }
import ./flags { Limits }
import ./layer_views { View }
import ./listing { Background, Listing, Listings, Outputs }
import ./mask { drawn_row }
import ./png/decoder
import ./png/encoder
import ./png/picture { Picture }
import ./product { BadCrop, BadMask, Product }
import ./region { Region }
import ./report { Report }
import ./shades { Shade }
import ./sheet
import ./variant { Variant }

fn main() -> u8 {
  cores.use_huge_pages()
  options = read_options() catch e { return cli.report(e) }
  run(options) catch failure {
    return match failure {
      BadInput(e) => io.report(2, "shades: {system.unquoted_line(e.message)}")
      io.Error(e) if e.reason is :closed => 141  // as other commands do after `| head`
      io.Error(e) => io.report(3, "shades: the output is incomplete: {e}")
    }
  }

  0
}

fn run(options: Options) {
  claim if succeeds { is_sheet_saved(options) and are_cautions_logged() }
  claim if succeeds and options.clean { clean_up returned _ }

  wanted = read_shades(options.shades)
  product = read_product(options)
  own = own_files(options, wanted)
  protect_inputs(options, own)

  // This shows the prover that the pictures of the layers were checked too.
  prove every view in options.views() { own.has(view.file_name()) }

  io.make_folders(options.out.path())
  cleanup = if options.clean { plan_cleanup(options, Set.of(own)) } else { none }

  // The sheet goes first and comes back last, so a run that stops leaves none that's out of date.
  io.remove(options.output(sheet.file_name))
  for each in options.listings {
    io.make_folders(options.output(each.size_name()), durable: false)
  }

  for view in options.views() {
    io.save(options.output(view.file_name()), encoder.encode(view.picture(product)), durable: false)
  }

  cautions = copy product.cautions
  variants = save_variants(options, product, wanted)
  removed = if cleanup is some(plan) { clean_up(options, plan) } else { none }
  results = Report(variants, Limits { tolerance: options.tolerance, similar: options.similar })
  page = sheet.page(results, cautions, options.outputs())
  io.save(options.output(sheet.file_name), page.text(), durable: false)
  print_report(results, removed, cautions)
}

// `removed` is how many leftovers `--clean` removed. The cautions are logged even if printing
// fails.
fn print_report(results: Report, removed: Size?, cautions: [Caution]) {
  var printed = results.lines().map(line => "{printf.replace_control_chars(line)}\n").join("")
  if removed is some(count) { printed.add("Removed {count.with_noun("old picture")}\n") }
  io.write_stdout(printed) catch lost {
    log_cautions(cautions)
    fail lost
  }

  log_cautions(cautions)
}

fn log_cautions(cautions: [Caution]) {
  for caution in cautions {
    Log.line("shades: {system.unquoted_line(caution.message())}")
  }
}

// The rest of this file is proved of every run. Its terms are defined in proofs/main.

// No file is written or removed unless it was first found not to be an input.
claim before io.save(path, _, _) { is_not_an_input(path) }
claim before io.remove(path, _) { is_not_an_input(path) }

claim before io.Folder.remove(_, path, _) {
  last read_options() returned options and is_cleared(options, options.output(path))
}

claim before save_variants(_, product, wanted) {
  last read_options() returned options and are_pictures_cleared(options, product, wanted)
}

// The pictures go in the folder that was checked, and there's no other way to change a file.
claim before io.Folder.open_to_edit(path) {
  last read_options() returned options and path == options.out.path()
}

claim never uses files except [
  files.read,
  io.make_folders,
  io.save,
  io.remove,
  io.Folder.open_to_edit,
  save_picture,
  save_piece,
  save_listing,
  io.Folder.remove,
  io.Folder.remove_folder_if_empty,
]

// Nothing is made, written or removed until the photo, the mask and the crops are accepted.
claim before io.make_folders(_, _) { read_product returned _ }
claim before io.remove(_, _) { read_product returned _ }
claim before io.save(_, _, _) { read_product returned _ }
claim before save_variants(_, _, _) { read_product returned _ }

// Only `--clean` removes leftovers, once all the pictures are saved and before the sheet is made.
claim before clean_up(_, _) {
  last read_options() returned options
    and options.clean
    and save_variants returned _
    and sheet.page never called
}

claim never uses io.Folder.remove except [clean_up]
claim never uses io.Folder.remove_folder_if_empty except [clean_up]

// What goes is named like a picture or a size, and isn't one of the run's own.
claim before io.Folder.remove(_, path, _) { is_leftover(path) }
claim before io.Folder.remove_folder_if_empty(_, name, _) { is_size_name(name) }

// The sheet and the printed lines are of all that was made, by the user's own limits. The sheet has
// the photo's own cautions.
claim before sheet.page(results, _, _) { is_report_of_run(results) }
claim before Report.lines(results) { is_report_of_run(results) }
claim before sheet.page(_, cautions, _) { are_cautions_of_run(cautions) }
