// All of `--clean`. A leftover is a file that's named like a picture, and that the run doesn't
// write. They're found before anything is written, and removed once the new pictures are saved.
part of main

// `path` is within the output folder.
fn is_picture_path(path: Str) -> Bool {
  (first, rest) = path.cut('/')
  name = rest else return is_shade_name(path) or View.all.any(view => view.file_name() == path)
  is_size_name(first) and not name.has('/') and is_shade_name(name)
}

// Whether `--listing` could give a folder this name.
fn is_size_name(name: Str) -> Bool { Listing.read(name)?.size_name() == name }

fn is_shade_name(name: Str) -> Bool {
  // Two or more digits, a dash, at least one more character, and the extension.
  claim result
    == (name.ends_with(".png") and any dash in 2..name.size - 5 {
      name[dash] == '-' and every at in 0..dash { name[at] is '0'..='9' }
    })

  stem = name.strip_suffix(".png") else return false
  (number, some(label)) = stem.cut('-') else return false
  number.size >= 2 and number.bytes.all(byte => byte.is_digit()) and not label.is_empty()
}

// What `--clean` found, as paths within the output folder.
data Cleanup {
  own: Set<Text>,            // the files that this run writes
  files: List<Text>,         // the other files that are named like pictures
  size_folders: List<Text>,  // Each goes only if it ends up empty.
}

// It's refused if a leftover is one of the inputs.
fn plan_cleanup(options: Options, take own: Set<Text>) -> Cleanup {
  claim if succeeds {
    every name in result.size_folders { is_size_name(name) }
  }

  claim if succeeds {
    every path in result.files {
      is_picture_path(path) and not own.has(path) and is_cleared(options, options.output(path))
    }
  }

  folder = io.Folder.open_to_read(options.out.path())
  var paths = folder.list_names()

  // A disk that ignores case may list the folder for 7x7 as 7X7.
  for each in options.listings { paths.push_unique(each.size_name()) }
  size_folders = paths.filter(name => is_size_name(name) and folder.stat(name)?.kind == :folder)
  for size in size_folders {
    paths += folder.list_names(size).map(name => "{size}/{name}")
  }

  var files = List<Text>()
  for path in paths {
    if not is_picture_path(path) or own.has(path) { continue }
    if folder.stat(path)?.kind == :file {
      protect_from(options, options.output(path), "--clean would remove it as {path}")
      files.push(path)
    }
  }

  Cleanup { own, files, size_folders }
}

// Returns how many pictures it removed.
fn clean_up(options: Options, plan: Cleanup) -> Size {
  claim before io.Folder.remove(_, path, _) { plan.files.has(path) }
  claim before io.Folder.remove_folder_if_empty(_, name, _) { plan.size_folders.has(name) }

  folder = io.Folder.open_to_edit(options.out.path())

  // A disk that ignores case may have saved the new 01-rose.png as the old 01-Rose.png.
  saved = Set.of(plan.own.filter_map(path => file_identity(folder, path)))
  stale = plan.files.filter(path => file_identity(folder, path) is some(id) and not saved.has(id))
  for path in stale { folder.remove(path, durable: false) }
  for size in plan.size_folders { _ = folder.remove_folder_if_empty(size, durable: false) }
  stale.size
}

// It's the same under all of a file's names, and none unless there's a regular file at `path`.
fn file_identity(folder: io.Folder, path: Str) -> (Int, Int)? {
  found = try folder.stat(path)
  if found.kind is :file { (found.device, found.inode) } else { none }
}
