// Shrinks a whole picture, as a check on src/thumbnail.
import /src/color { Pixel, Rgb }
import ./grid { Grid }
import /src/mask { Bounds }

const max_side = 360

// A thumbnail's pixel averages at most this many of the photo's each way, so its cost is bounded.
const max_taps = 4

pub fn of(photo: Grid<Pixel>, swatch: Bounds) -> Grid<Pixel> {
  margin = max(swatch.right - swatch.left, swatch.bottom - swatch.top) / 16
  view = Bounds {
    left: max(swatch.left - margin, 0),
    top: max(swatch.top - margin, 0),
    right: min(swatch.right + margin, photo.width),
    bottom: min(swatch.bottom + margin, photo.height()),
  }

  (width, height) = (view.right - view.left, view.bottom - view.top)
  scale = max(width, height).ceil_div(max_side)
  grid.filled_by(width.ceil_div(scale), height.ceil_div(scale), (x, y) => {
    (left, top) = (view.left + x * scale, view.top + y * scale)
    (right, bottom) = (min(left + scale, view.right), min(top + scale, view.bottom))
    average(photo, Bounds { left, top, right, bottom }, min(scale, max_taps))
  })
}

// Transparent pixels count as the sheet's white.
fn average(photo: Grid<Pixel>, cell: Bounds, taps: Int) -> Pixel {
  var total = Rgb { red: 0.0, green: 0.0, blue: 0.0 }
  for down in 0..taps {
    row = photo.rows[cell.top + (cell.bottom - cell.top) * down / taps]
    for across in 0..taps {
      pixel = row[cell.left + (cell.right - cell.left) * across / taps]
      alpha = F32(pixel >> 24) / 255.0
      total = total.zip(Rgb.of(pixel), (sum, light) => sum + alpha * light + (1.0 - alpha))
    }
  }

  total.map(sum => sum / F32(taps * taps)).pixel()
}
