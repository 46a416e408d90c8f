// Deals the shades out in batches, and puts their variants back in order.
import ./finish { Finish }
import ./product { Product }
import ./shades { Shade, are_numbered }
import ./variant { Variant, are_variants }

// More variants than this wouldn't fit in a core's cache together.
const max_batch = 10

// Each variant of a batch has a file open, and some systems allow only a few hundred.
const max_open_files = 96

// Each variant's listings are in memory until it's done, so large ones are made fewer at a time.
const max_held_bytes = 256 << 20

// Shades of one finish, which are made together so that the layers are read and mixed only once.
pub data Batch { finish: Finish, shades: List<Shade> }
  where every shade in shades { shade.finish == finish }

// The batches get smaller toward the end, so that this many cores finish at about the same time.
// `held_bytes` is the memory that one variant's listings take.
pub fn batches(wanted: [Shade], cores: Int, held_bytes: Size = 0) -> List<Batch> {
  require cores >= 1

  claim is_permutation(shades_in(result), wanted)

  at_once = min(max_open_files, max_held_bytes / max(held_bytes, 1))
  var all = List<Batch>(), left = wanted.size
  for at, finish in reverse Finish.all {
    invariant is_permutation(shades_in(all), wanted.filter(shade => Int(shade.finish) >= at))

    shades = wanted.filter(shade => shade.finish == finish)
    most = min(left.ceil_div(cores), at_once / cores).clamp(1, max_batch)
    all.append(split(shades, finish, shades.size.ceil_div(most)))
    left -= shades.size
  }

  all
}

pub spec fn shades_in(all: [Batch]) -> [Shade] { all.flat_map(batch => batch.shades) }

fn split(shades: [Shade], finish: Finish, count: Size) -> List<Batch> {
  require count > 0 or shades.is_empty()

  claim is_permutation(shades_in(result), shades)

  var all = List<Batch>(), end = shades.size
  for i in reverse 0..count {
    invariant end <= shades.size and is_permutation(shades_in(all), shades[end..])
    invariant i > 0 or end == 0

    start = i * shades.size / count
    all.push(Batch { finish, shades: shades[start..end] })
    end = start
  }

  all
}

// Puts the batches' variants back in the order of the list.
pub fn in_list_order(made: [List<Variant>]) -> List<Variant> {
  claim is_sorted_from(result, made)

  made.flatten().sorted_by(each => each.shade.number)
}

pub spec fn is_sorted_from(sorted: [Variant], made: [List<Variant>]) -> Bool {
  is_permutation(sorted, made.flat_map(batch => batch)) and every j, later in sorted {
    every i in 0..j { sorted[i].shade.number <= later.shade.number }
  }
}

pub proof fn no_shade_is_lost(
  product: Product,
  wanted: [Shade],
  all: [Batch],
  made: [List<Variant>],
  sorted: [Variant],
) {
  require are_numbered(wanted), is_permutation(shades_in(all), wanted), made.size == all.size
  require every i, batch in all { are_variants(made[i], batch.shades, product) }
  require is_sorted_from(sorted, made)

  claim are_variants(sorted, wanted, product)

  joined = made.flat_map(batch => batch)
  prove every n in 0..all.size + 1 {
    made[..n].flat_map(batch => batch).map(each => each.shade) == shades_in(all[..n])
  }

  prove every each in joined { each.is_made_from(product) }
  permutation_map(sorted, joined, each => each.shade)
  found = sorted.map(each => each.shade)
  prove is_permutation(found, wanted)
  permutation_sorted(
    found.map(shade => Int(shade.number)),
    wanted.map(shade => Int(shade.number)),
    (a, b) => a < b,
  )
}
