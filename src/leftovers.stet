// Which names `--clean` takes for pictures. A leftover is such a file that the run doesn't write.
import ./layer_views { View }
import ./listing { Listing }

// `path` is within the output folder.
pub fn is_picture_path(path: Str) -> Bool {
  (first, rest) = path.cut('/')
  name = rest else return is_shade_name(path) or View.all.any(view => view.file_name() == path)
  is_size_name(first) and not name.has('/') and is_shade_name(name)
}

// Whether `--listing` could give a folder this name.
pub fn is_size_name(name: Str) -> Bool { Listing.read(name)?.size_name() == name }

fn is_shade_name(name: Str) -> Bool {
  // Two or more digits, a dash, at least one more character, and the extension.
  claim result
    == (name.ends_with(".png") and any dash in 2..name.size - 5 {
      name[dash] == '-' and every at in 0..dash { name[at] is '0'..='9' }
    })

  stem = name.strip_suffix(".png") else return false
  (number, some(label)) = stem.cut('-') else return false
  number.size >= 2 and number.bytes.all(byte => byte.is_digit()) and not label.is_empty()
}
