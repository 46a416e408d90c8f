// Shrinks a whole picture in floats, with the true sRGB curve, as a check on src/shrink.
import colors
import /src/color { Pixel }
import ./grid { Grid }
import /src/listing { Crop, Listing }

// The red, green and blue of each pixel of the listing, before they're rounded.
pub fn levels(picture: Grid<Pixel>, wanted: Listing, background: Pixel) -> Grid<List<F64>> {
  crop = wanted.crop else Crop { left: 0, top: 0, width: picture.width, height: picture.height() }
  scales: [(Int, Int); 3] = [(wanted.width, crop.width), (wanted.height, crop.height), (1, 1)]
  (to, from) = scales.min_by(scale => F64(scale.0) / F64(scale.1)) else panic("there are three")
  width = max(crop.width.mul_div(to, from, :half_up) else panic("it's small"), 1)
  height = max(crop.height.mul_div(to, from, :half_up) else panic("it's small"), 1)

  grid.filled_by(wanted.width, wanted.height, (x, y) => {
    (column, row) = (x - (wanted.width - width) / 2, y - (wanted.height - height) / 2)
    if not (0 <= column < width and 0 <= row < height) {
      return bytes_of(background).map(byte => F64(byte))
    }

    var sums = [0.0; 3], area = 0.0
    for (down, tall) in shares(crop.height, height, row) {
      for (across, wide) in shares(crop.width, width, column) {
        pixel = picture.at(crop.left + across, crop.top + down)
        for channel in 0..3 {
          sums[channel] += wide * tall * over(pixel, background, channel)
        }

        area += wide * tall
      }
    }

    sums.map(sum => 255.0 * colors.linear_to_srgb(sum / area))
  })
}

// Each pixel of a patch along one side, and how much of it is in the patch.
fn shares(side: Int, count: Int, patch: Int) -> List<(Int, F64)> {
  (start, end) = (F64(patch * side) / F64(count), F64((patch + 1) * side) / F64(count))
  List
    .filled_by(side, at => (at, min(F64(at + 1), end) - max(F64(at), start)))
    .filter(pair => pair.1 > 0.0)
}

fn over(pixel: Pixel, background: Pixel, channel: Int) -> F64 {
  alpha = F64(pixel >> 24) / 255.0
  alpha * light(pixel, channel) + (1.0 - alpha) * light(background, channel)
}

fn light(pixel: Pixel, channel: Int) -> F64 {
  colors.srgb_to_linear(F64(bytes_of(pixel)[channel]) / 255.0)
}

fn bytes_of(pixel: Pixel) -> [u8; 3] { [u8.wrap(pixel), u8.wrap(pixel >> 8), u8.wrap(pixel >> 16)] }

// Rounding takes up to 0.5 of the 1 that a listing may be off by, and this allows 0.05 more. So a
// patch of one opaque color has to be exact, and so does the background.
pub fn expect_listing(made: Grid<Pixel>, picture: Grid<Pixel>, wanted: Listing, background: Pixel) {
  expected = levels(picture, wanted, background)
  expect made.is_size_of(expected)
  for y, row in expected.rows {
    for x, exact in row {
      for channel, byte in bytes_of(made.at(x, y)) {
        expect F64(byte).is_near(exact[channel], 0.55)
      }
    }
  }
}
