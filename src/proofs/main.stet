// The terms that the claims about a whole run are written in.
part of main

spec fn is_not_an_input(path: Path) -> Bool {
  last read_options() returned options and is_cleared(options, path)
}

// Whether saving these shades of the product would overwrite no input.
spec fn are_pictures_cleared(options: Options, product: Product, wanted: [Shade]) -> Bool {
  product.outputs == options.outputs()
    and (not product.outputs.has_full_picture
      or every shade in wanted { is_cleared(options, options.output(shade.file_name())) })
    and every each in options.listings {
      every shade in wanted { is_cleared(options, options.output(each.path_for(shade))) }
    }
}

// Whether it's named like a picture, and isn't one that this run has saved.
spec fn is_leftover(path: Str) -> Bool {
  is_picture_path(path)
    and last read_options() returned options
    and any save_variants(_, _, wanted) returned _ { not is_own_picture(options, wanted, path) }
}

spec fn is_own_picture(options: Options, wanted: [Shade], path: Str) -> Bool {
  (options.layers and any view in View.all { path == view.file_name() })
    or (not options.only_listings and any shade in wanted { path == shade.file_name() })
    or any each in options.listings {
      any shade in wanted { path == each.path_for(shade) }
    }
}

spec fn is_report_of_run(results: Report) -> Bool {
  last read_options() returned options
    and identical(results.limits, Limits { tolerance: options.tolerance, similar: options.similar })
    and any save_variants(_, _, wanted) returned made {
      identical(made, results.variants) and any read_shades(_) returned listed { listed == wanted }
    }
}

spec fn are_cautions_of_run(cautions: [Caution]) -> Bool {
  any read_product(_) returned product { cautions == product.cautions }
}

spec fn is_sheet_saved(options: Options) -> Bool {
  any sheet.page(_, _, _) returned page {
    any io.save(path, bytes, _) returned _ {
      path == options.output(sheet.file_name) and bytes == page.text()
    }
  }
}

spec fn are_cautions_logged() -> Bool {
  any log_cautions(cautions) returned _ { are_cautions_of_run(cautions) }
}
