// Which files a run writes, and the check that none of them is an input.
part of main

fn Options.output(self, name: Str) -> Path { "{@out.path()}/{name}" }

fn Options.listing_output(self, wanted: Listing, shade: Shade) -> Path {
  "{@out.path()}/{wanted.size_name()}/{shade.file_name()}"
}

// `path` may be in a size's folder.
fn Options.output_at(self, path: Str) -> Path {
  @out.path().inside(path) else panic("it's made of files' names")
}

// Whether this path has been found not to lead to any of the inputs.
spec fn is_cleared(options: Options, path: Path) -> Bool {
  io.is_same_file(options.photo.path(), path) returned false
    and io.is_same_file(options.mask.path(), path) returned false
    and io.is_same_file(options.shades.path(), path) returned false
}

spec fn are_listings_cleared(options: Options, wanted: [Shade]) -> Bool {
  every each in options.listings {
    every shade in wanted { is_cleared(options, options.listing_output(each, shade)) }
  }
}

// `output_names` are the files that go in the output folder itself.
fn protect_inputs(options: Options, output_names: [Text], wanted: [Shade]) {
  claim if succeeds {
    every name in output_names { is_cleared(options, options.output(name)) }
  }

  claim if succeeds { are_listings_cleared(options, wanted) }

  for name in output_names {
    protect_from(options, options.output(name), overwriting(name))
  }

  for each in options.listings {
    for shade in wanted {
      protect_from(options, options.listing_output(each, shade), overwriting(each.path_for(shade)))
    }
  }
}

fn overwriting(name: Str) -> Text { "the output {name} would overwrite it" }

fn protect_from(options: Options, output: Path, threat: Str) {
  claim if succeeds { is_cleared(options, output) }

  for input in [options.photo, options.mask, options.shades] {
    if io.is_same_file(input.path(), output) {
      fail bad_input(input, "{threat}, so choose another --out")
    }
  }
}

// `names` are the pictures that go in the output folder itself.
fn own_pictures(options: Options, names: [Text], wanted: [Shade]) -> Set<Text> {
  claim every name in names { result.has(name) }
  claim every each in options.listings {
    every shade in wanted { result.has(each.path_for(shade)) }
  }

  var own = Set.of(names)
  for each in options.listings {
    for shade in wanted { own.add(each.path_for(shade)) }
  }

  own
}

spec fn is_own_picture(options: Options, wanted: [Shade], path: Str) -> Bool {
  (options.layers and any view in View.all { path == view.file_name() })
    or (not options.only_listings and any shade in wanted { path == shade.file_name() })
    or any each in options.listings {
      any shade in wanted { path == each.path_for(shade) }
    }
}
