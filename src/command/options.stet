// The command line. The comments on its fields are what `--help` prints.
part of main

type Difference = F64 where it.is_finite() and it >= 0.0, "has to be 0 or more"

// Recolors one product photo into a range of shades.
data Options {
  photo: cli.File,   // the product photo, as a PNG in sRGB
  mask: cli.File,    // a PNG of the same size: white on the lipstick, and black elsewhere
  shades: cli.File,  // a CSV file with the columns name, color and finish
  out: cli.File,     // the folder to write to
  // flag a variant that's further than this from its target (CIEDE2000)
  tolerance: Difference = 1.0,
  similar: Difference = 2.0,  // flag two variants that are closer than this (CIEDE2000)
  layers: Bool,               // also write pictures of the separated layers
  // also write each shade at up to eight sizes, each WxH or WxH:LEFT,TOP,WIDTH,HEIGHT for a crop
  listings: Listings,
  background: Background?,  // the color around a listing and behind it, which is white by default
  only_listings: Bool,  // leave out the full pictures
  clean: Bool,  // remove the files that are named like pictures, and that this run doesn't write
}
  where background is none or not listings.is_empty(), "--background needs a --listing",
    not only_listings or not listings.is_empty(), "--only-listings needs a --listing"

Options is cli.Cli {
  photo as "PHOTO",
  mask as "MASK",
  shades as "SHADES",
  out as "-o --out FOLDER",
  listings as "--listing SIZE",
  background as "--background COLOR"
}

fn read_options() -> Options { cli.read<Options>("shades") }

fn Options.outputs(self) -> Outputs {
  Outputs {
    listings: @listings,
    background: @background else Background {},
    has_full_picture: not @only_listings,
  }
}

fn Options.views(self) -> List<View> { View.all.filter(_ => @layers) }
