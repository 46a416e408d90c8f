// Reads what a run left on the simulated machine's disk, and puts links and modes in its way.
import file_details
import unix
import server/scenarios { read_file_bytes }
import /src/color { Pixel }
import /src/plain/grid { Grid }
import /src/plain/pictures

// Every file in the folder, or below it.
pub fn files_in(folder: Str) -> List<Text> {
  var paths = List<Text>()
  scenarios.main_host().edit_disk((edit disk) => paths = disk.files.keys())
  paths.filter_map(path => path.cut_text("{folder}/").1.map(rest => "{rest}")).sorted()
}

pub fn contents_of(folder: Str) -> List<(Text, List<u8>?)> {
  files_in(folder).map(path => (path, read_file_bytes("{folder}/{path}")))
}

pub fn is_folder(path: Str) -> Bool {
  scenarios.main_host().edit_disk(disk => disk.is_folder(path))
}

pub fn saved_pixels(path: Str) -> Grid<Pixel> {
  pictures.decode(read_file_bytes(path) else panic("the file is missing")).pixels
}

pub fn saved_sheet() -> Text {
  scenarios.read_file("out/contact-sheet.html") else panic("there's no sheet")
}

// Where each card's links lead, with its preview's first.
pub fn saved_links() -> List<List<Text>> {
  page = saved_sheet()
  page.split_text("<figure ")[1..].map(card => {
    card.split_text(`<a href="`)[1..].map(rest => "{rest.cut('"').0}")
  })
}

pub fn make_link(target: Path, at: Path) { _ = on_disk(at, :link_to(target)) }
pub fn set_mode(path: Path, mode: Int) { _ = on_disk(path, :set_mode(mode)) }
pub fn is_link(path: Path) -> Bool { on_disk(path, :look)?.kind == :link }

// It's data and not a closure, since a closure wouldn't see the `with` below.
type DiskStep = link_to(Path) | set_mode(Int) | look

// Returns what's at `path` after the step.
fn on_disk(path: Path, step: DiskStep) -> unix.Metadata? {
  scenarios.main_host().edit_disk((edit disk) => {
    with Fs, Disk, FileInfo, FileControl = edit disk {
      take_step(path, step) catch e { panic("{e}") }
    }
  })
}

fn take_step(path: Path, step: DiskStep) -> unix.Metadata? {
  match step {
    :link_to(target) => file_details.make_symlink(target, path)
    :set_mode(mode) => file_details.chmod(path, mode)
    :look => {}
  }

  file_details.metadata(path, follow: false)
}
