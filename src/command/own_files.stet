// Which files a run writes, and the check that none of them is an input.
part of main

// They're paths within the output folder. If several would overwrite an input, the first is named.
fn own_files(options: Options, wanted: [Shade]) -> List<Text> {
  claim lists_own_files(result, options, wanted)

  var paths = List<Text>()
  if not options.only_listings { paths += wanted.map(shade => shade.file_name()) }
  paths += options.views().map(view => view.file_name())
  paths.push(sheet.file_name)
  for each in options.listings { paths += wanted.map(shade => each.path_for(shade)) }
  paths
}

spec fn lists_own_files(paths: [Text], options: Options, wanted: [Shade]) -> Bool {
  (options.only_listings or every shade in wanted { paths.has(shade.file_name()) })
    and (not options.layers or every view in View.all { paths.has(view.file_name()) })
    and paths.has(sheet.file_name)
    and every each in options.listings {
      every shade in wanted { paths.has(each.path_for(shade)) }
    }
}

// Where a path within the output folder is on the disk. Each of its names is added by itself, so a
// link can't lead out of the folder that it's in, even if that's a size's folder.
fn Options.output(self, path: Str) -> Path {
  (first, rest) = path.cut('/')
  if rest is some(name) { "{@out.path()}/{first}/{name}" } else { "{@out.path()}/{path}" }
}

// Whether this path has been found not to lead to any of the inputs.
spec fn is_cleared(options: Options, path: Path) -> Bool {
  io.is_same_file(options.photo.path(), path) returned false
    and io.is_same_file(options.mask.path(), path) returned false
    and io.is_same_file(options.shades.path(), path) returned false
}

fn protect_inputs(options: Options, own: [Text]) {
  claim if succeeds {
    every path in own { is_cleared(options, options.output(path)) }
  }

  for path in own {
    protect_from(options, options.output(path), "the output {path} would overwrite it")
  }
}

fn protect_from(options: Options, output: Path, threat: Str) {
  claim if succeeds { is_cleared(options, output) }

  for input in [options.photo, options.mask, options.shades] {
    if io.is_same_file(input.path(), output) {
      fail bad_input(input, "{threat}, so choose another --out")
    }
  }
}
