// A product photo with its mask: all that the variants have in common.
import ./color { Pixel }
import ./grid { Grid }
import ./layers { Layers }
import ./mask { Mask }
import ./png/picture { Picture }
import ./png/profile

pub type Product {
  pub readonly photo: Picture,
  pub readonly mask: Mask,
  pub readonly layers: Layers,
}

pub data BadMask { reason: Text }

pub fn Product.new(take photo: Picture, drawn_mask: Grid<Pixel>) -> Product {
  if not drawn_mask.is_size_of(photo.pixels) {
    fail BadMask {
      reason: "it's {dimensions(drawn_mask)}, but the photo is {dimensions(photo.pixels)}",
    }
  }

  region = Mask(drawn_mask.zip(photo.pixels, coverage)) catch _ {
    fail BadMask { reason: "no part of it is white, so there's nothing to recolor" }
  }

  separated = layers.separate(region.cut(photo.pixels))
  Product { photo, mask: region, layers: separated }
}

fn dimensions(pixels: Grid<Pixel>) -> Text { "{pixels.width}x{pixels.height()}" }

// White is inside the mask, and black or transparent is outside. So is a transparent pixel of the
// photo, whose hidden color would otherwise count toward the average.
inline fn coverage(drawn: Pixel, photo: Pixel) -> u8 {
  claim if drawn % 0x100_0000 == 0 or drawn < 0x100_0000 { result == 0 }

  brightness = max(drawn & 255, max((drawn >> 8) & 255, (drawn >> 16) & 255))
  if (photo >> 24) == 0 { 0 } else { u8(brightness * (drawn >> 24) / 255) }
}

// What the user should know about this photo before trusting any of its variants.
pub fn Product.cautions(self) -> List<Text> {
  var cautions = List<Text>()
  if not profile.is_srgb(@photo.appearance) {
    cautions.push("The photo isn't in sRGB, so no shade will show as its target. Convert it first.")
  }

  if @layers.peak is none {
    cautions.push("The swatch has no highlights, so satin and gloss have nothing to shine with.")
  }

  cautions
}

// The whole photo, with `swatch` in place of its own.
pub fn Product.with_swatch(self, swatch: Grid<Pixel>) -> Picture {
  Picture {
    pixels: @mask.paste(@photo.pixels, swatch),
    // A byte is widened to 16 bits by repeating it.
    low_bytes: @photo.low_bytes.map(low => @mask.paste(low, swatch)),
    has_alpha: @photo.has_alpha,
    appearance: @photo.appearance,
  }
}
