import random
import ./plain/grid { Grid }
import ./scene

type Side = Int where 1 <= it <= 20
type Radius = Int where 0 <= it <= 6

fn noise(width: Size, height: Size, seed: Int) -> Grid<F32> {
  var rng = random.new(seed)
  Grid { width, rows: List.filled_by(height, _ => List.filled_by(width, _ => F32(rng.float()))) }
}

fn coin_flips(width: Size, height: Size, seed: Int) -> Grid<F32> {
  noise(width, height, seed + 1000).map(value => value.round())
}

fn is_close(first: Grid<F32>, second: Grid<F32>) -> Bool {
  first.zip(second, (a, b) => a.is_near(b, 0.0001)).rows.all(row => not row.has(false))
}

fn plain_mean(plane: Grid<F32>, chosen: Grid<F32>, radius: Int) -> Grid<F32> {
  grid.filled_by(plane.width, plane.height(), (center_x, center_y) => {
    var total = 0.0, count = 0
    for y in max(center_y - radius, 0)..min(center_y + radius + 1, plane.height()) {
      for x in max(center_x - radius, 0)..min(center_x + radius + 1, plane.width) {
        if chosen.at(x, y) == 1.0 {
          total += F64(plane.at(x, y))
          count += 1
        }
      }
    }

    F32(if count == 0 { 0.0 } else { total / F64(count) })
  })
}

// The guided filter as its paper writes it: q = mean(a) p + mean(b).
fn plain_smooth(p: Grid<F32>, chosen: Grid<F32>, radius: Int, edge: F32) -> Grid<F32> {
  means = plain_mean(p, chosen, radius)
  variances = plain_mean(p.map(v => v * v), chosen, radius).zip(means, (s, m) => s - m * m)
  a = variances.map(variance => variance / (variance + edge * edge))
  mean_a = plain_mean(a, chosen, radius)
  mean_b = plain_mean(a.zip(means, (slope, m) => m - slope * m), chosen, radius)
  grid.filled_by(p.width, p.height(), (x, y) => {
    if chosen.at(x, y) == 1.0 { mean_a.at(x, y) * p.at(x, y) + mean_b.at(x, y) } else { p.at(x, y) }
  })
}

fn filtered(
  plane: Grid<F32>,
  chosen: Grid<F32>,
  radius: Size,
  filter: fn(Window, Plane) -> Plane,
) -> Grid<F32> {
  area = scene.region_of(plane.map(_ => u8(255)))
  marks =
    area.map_rows(y => region.pack(area.rows[y], chosen.rows[y].map(mark => mark > 0.0), false))
  packed = area.map_rows(y => region.pack(area.rows[y], plane.rows[y], 0.0))
  region.unpack(area, filter(Window { region: area, chosen: marks, radius }, packed), 0.0)
}

fn matches_plain(width: Size, height: Size, radius: Size, seed: Int) -> Bool {
  plane = noise(width, height, seed)
  chosen = coin_flips(width, height, seed)
  means = filtered(plane, chosen, radius, (window, packed) => window.mean(packed))
  smoothed = filtered(plane, chosen, radius, (window, packed) => window.smooth(packed, 0.3))
  is_close(means, plain_mean(plane, chosen, radius))
    and is_close(smoothed, plain_smooth(plane, chosen, radius, 0.3))
}

test "the filters match plain ones" (width: Side, height: Side, radius: Radius, seed: u8) {
  expect matches_plain(width, height, radius, seed)
}

test "they match across bands, and with a window wider than the plane" {
  expect matches_plain(3, 2 * usual_band_height + 5, each(1, 40), 1)
}

test "smoothing removes grain and keeps a step" {
  step = grid.filled_by(40, 20, (x, _) => F32(if x < 20 { 0 } else { 4 }))
  grainy = step.zip(noise(40, 20, 1), (level, grain) => level + 0.2 * (grain - 0.5))
  smoothed =
    filtered(grainy, step.map(_ => F32(1)), 4, (window, packed) => window.smooth(packed, 0.2))
  for y in 0..20 {
    expect smoothed.at(20, y) - smoothed.at(19, y) > 3.6
    expect smoothed.at(5, y).abs() < 0.03
  }
}
