import ./grid { Grid }

// Fills every gap of a whole rectangle, as a check on src/fill.

// `trust` runs from 0 for a value that's unknown to 1 for one that's kept as it is. Some value has
// to have some trust. A gap takes its values from a copy of half the size, and that from a smaller
// one, so the work doesn't depend on how wide the gaps are.
pub fn gaps(values: Grid<F32>, trust: Grid<F32>) -> Grid<F32> {
  spread(values.zip(trust, (value, weight) => Known { weighted: value * weight, weight }))
}

data Known { weighted: F32, weight: F32 }

fn spread(level: Grid<Known>) -> Grid<F32> {
  if level.width <= 1 and level.height() <= 1 {
    return level.map(known => known.weighted / known.weight)
  }

  coarse = spread(halved(level))
  grid.filled_by(level.width, level.height(), (x, y) => {
    Known { weighted, weight } = level.at(x, y)
    if weight == 1.0 { weighted } else { weighted + (1.0 - weight) * enlarged(coarse, x, y) }
  })
}

fn halved(level: Grid<Known>) -> Grid<Known> {
  grid.filled_by(level.width.ceil_div(2), level.height().ceil_div(2), (x, y) => {
    var weighted = F32(0), weight = F32(0)
    for row in level.rows[2 * y..].first_items(2) {
      for known in row[2 * x..].first_items(2) {
        weighted += known.weighted
        weight += known.weight
      }
    }

    Known { weighted: weighted / max(weight, 1.0), weight: min(weight, 1.0) }
  })
}

// The value at (x, y) if `coarse` were doubled in size by bilinear interpolation.
fn enlarged(coarse: Grid<F32>, x: Int, y: Int) -> F32 {
  far_x = second_nearest(x, coarse.width)
  far_y = second_nearest(y, coarse.height())
  beside = coarse.at(far_x, y / 2) + coarse.at(x / 2, far_y)
  (9.0 * coarse.at(x / 2, y / 2) + 3.0 * beside + coarse.at(far_x, far_y)) / 16.0
}

fn second_nearest(fine: Int, coarse_size: Size) -> Int {
  if fine % 2 == 0 { max(fine / 2 - 1, 0) } else { min(fine / 2 + 1, coarse_size - 1) }
}
