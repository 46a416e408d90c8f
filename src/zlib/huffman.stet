// Chooses the sizes of a Huffman code.
import ./alphabet { CodeSize }

// Four codes of this size fit in a word, beside the 7 bits that may be waiting there.
const max_code_size = 14

// Counts are scaled to about this total, so that a weight of 1 gets the longest code.
pub const total_weight = 12_288

// Every symbol gets a code. While the tree is too deep, the weights are evened out and it's built
// again.
pub fn code_sizes(weights: [Int]) -> List<CodeSize> {
  require weights.size >= 2

  // Most symbols are too rare to need sorting.
  symbols = List.filled_by(weights.size, symbol => symbol)
  order = symbols.filter(symbol => weights[symbol] <= 1)
    + symbols.filter(symbol => weights[symbol] > 1).sorted_by(symbol => weights[symbol])
  var leaves = order.map(symbol => max(weights[symbol], 1)), depths = leaf_depths(leaves)
  while depths.any(depth => depth > max_code_size) {
    for edit weight in leaves { weight = weight.ceil_div(2) }
    depths = leaf_depths(leaves)
  }

  var sizes = List<CodeSize>.filled(weights.size, 0)
  for i, symbol in order { sizes[symbol] = u8(depths[i]) }
  sizes
}

// `leaves` are rising weights. Branches are made in rising order too, so the lightest node that's
// left is always the next leaf or the next branch.
fn leaf_depths(leaves: [Int]) -> List<Int> {
  node_count = 2 * leaves.size - 1
  var weights = copy leaves, parents = List.filled(node_count, 0), leaf = 0, branch = leaves.size
  for parent in leaves.size..node_count {
    var weight = 0
    for _ in 0..2 {
      is_leaf = leaf < leaves.size and (branch == parent or weights[leaf] <= weights[branch])
      child = if is_leaf { leaf } else { branch }
      if is_leaf { leaf += 1 } else { branch += 1 }
      parents[child] = parent
      weight += weights[child]
    }

    weights.push(weight)
  }

  var depths = List.filled(node_count, 0)
  for node in reverse 0..node_count - 1 { depths[node] = depths[parents[node]] + 1 }
  depths.truncate(leaves.size)
  depths
}
