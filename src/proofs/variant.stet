// What's true of a variant while it's being made.
part of variant

spec fn Unfinished.is_same_as(self, other: Unfinished) -> Bool {
  @shade == other.shade and identical(@pigment, other.pigment)
}

spec fn Unfinished.history(self) -> History {
  History {
    pigment: @pigment,
    painted: @painted,
    lines: @canvas.lines,
    contents: @file.contents,
    small: @small,
    listed: @listings.rows,
  }
}

spec fn Unfinished.has_lines(self, product: Product, count: Int) -> Bool {
  @canvas.layout == product.template.layout
    and @canvas.lines.size == (if product.outputs.has_full_picture { count } else { 0 })
    and @painted.size == max(min(count, product.bounds.bottom) - product.bounds.top, 0)
    and @history().is_pasted(product)
    and @history().is_written(product.template)
    and @has_added_painted(product)
}

spec fn Unfinished.has_added_painted(self, product: Product) -> Bool {
  @measured.is_of(@painted, product.layers.measured)
    and @small.rows == @painted
    and @listings.rows == @painted
}

spec fn Unfinished.has_bands(self, product: Product, count: Int) -> Bool {
  @file.contents.size == (if product.outputs.has_full_picture { count } else { 0 })
    and @has_lines(product, layout.lines_before(product.template.bands, count))
}

// Pasting into what a canvas has of a line is as good as pasting into all of it.
proof fn pastes_the_whole_line(
  product: Product,
  y: Int,
  levels: Levels,
  restored: [u8],
  drawn: [u8],
) {
  spec plan = product.template.layout

  require 0 <= y < plan.form.height, restored.size == plan.form.width * plan.form.pixel_size()
  require plan.is_restored(y, restored),
    product.mask().is_pasted(plan.form, y, levels, restored, drawn)

  claim plan.is_undisturbed(y, drawn)
  claim product.mask().is_pasted(plan.form, y, levels, plan.lines[y], plan.completed(y, drawn))
}
