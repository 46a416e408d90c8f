// A listing is a small picture of an exact size, for a shop's page. This is what the user asks for,
// and where the photo goes in it.
import ./color { Pixel }
import ./png/picture { Form }
import ./shades { Shade }

pub type Side = Int where 1 <= it <= 3000

// In the photo's pixels.
pub data Crop { left: Size, top: Size, width: Size, height: Size } where width > 0 and height > 0

pub fn Crop.is_within(self, photo: Form) -> Bool {
  @left + @width <= photo.width and @top + @height <= photo.height
}

// With no crop, it shows the whole photo.
pub data Listing { width: Side, height: Side, crop: Crop? = none }

// This is its folder's name too.
pub fn Listing.size_name(self) -> Text { "{@width}x{@height}" }

// Within the output folder.
pub fn Listing.path_for(self, shade: Shade) -> Text { "{@size_name()}/{shade.file_name()}" }

Listing is Shown {
  fn text(self) -> Text {
    crop = @crop else return @size_name()
    "{@size_name()}:{crop.left},{crop.top},{crop.width},{crop.height}"
  }
}

pub Listing is FromText {
  misfit = "has to be like 800x800 or 750x1000:200,100,3000,3800, with sides from 1 to 3000 and a crop that isn't empty"

  fn read(text: Str) -> Listing? {
    (size, crop) = text.cut(':')
    [width, height] = (try numbers_in(size, 'x')) else return none
    whole = Listing { width: try Side.of(width), height: try Side.of(height) }
    Listing { ..whole, crop: try read_crop(crop else return whole) }
  }
}

fn read_crop(text: Str) -> Crop? {
  [left, top, width, height] = (try numbers_in(text, ',')) else return none
  if width == 0 or height == 0 { return none }
  Crop { left, top, width, height }
}

// A number that's too large for a Size is still well formed. It's past the edge of any photo.
fn numbers_in(text: Str, separator: u8) -> List<Size>? {
  var numbers = List<Size>()
  for digits in text.split(separator) { numbers.push(try digits.bytes.parse_size_clamped()) }
  numbers
}

pub type Listings = List<Listing>
  where it.size <= 8, "can be given up to eight times",
    Set.of(it.map(each => (each.width, each.height))).size == it.size,
    "has to have a different size each time"

// What shows around the shrunk crop, and through it.
pub data Background { pixel: Pixel = color.opaque(255, 255, 255) }

Background is Shown {
  fn text(self) -> Text { color.hex(@pixel) }
}

pub Background is FromText {
  misfit = "has to be six hex digits, such as #F0EBE6"

  fn read(text: Str) -> Background? { Background { pixel: try shades.parse_color(text) } }
}

// What to make of each shade.
pub data Outputs {
  listings: List<Listing> = [],
  background: Background = Background {},
  has_full_picture: Bool = true,
} where has_full_picture or not listings.is_empty()

pub fn Listing.crop_in(self, photo: Form) -> Crop {
  @crop else Crop { left: 0, top: 0, width: photo.width, height: photo.height }
}

// Where the shrunk crop is in its listing.
pub data Placement { left: Size, top: Size, width: Side, height: Side }

pub fn Listing.place(self, crop: Crop) -> Placement {
  // Nothing is cut off or enlarged.
  claim result.width <= min(@width, crop.width) and result.height <= min(@height, crop.height)

  // Both sides are shrunk by the smallest of the three scales.
  spec scales = [(Int(@width), Int(crop.width)), (@height, crop.height), (1, 1)]
  claim every (to, from) in scales {
    if every other in scales { to * other.1 <= other.0 * from } {
      is_nearest(result.width, crop.width * to, from)
        and is_nearest(result.height, crop.height * to, from)
    }
  }

  // It's centered, with an odd spare pixel on the right or at the bottom.
  claim @width - result.width - 2 * result.left is 0 | 1
  claim @height - result.height - 2 * result.top is 0 | 1

  // The smallest scale gives the smallest side, so each side is the least that the three give.
  width = min(min(@width, scaled(crop.width, @height, crop.height)), crop.width)
  height = min(min(@height, scaled(crop.height, @width, crop.width)), crop.height)
  Placement { left: (@width - width) / 2, top: (@height - height) / 2, width, height }
}

// Whether `side` is `over / under` to the nearest pixel, with halves up, or else 1 in place of 0.
spec fn is_nearest(side: Int, over: Int, under: Int) -> Bool {
  side >= 1
    and (side == 1 or (2 * side - 1) * under <= 2 * over)
    and 2 * over < (2 * side + 1) * under
}

// `side` times `to` over `from`, to the nearest pixel with halves up, and at least 1.
fn scaled(side: Size, to: Side, from: Size) -> Int { max((2 * side * to + from) / (2 * from), 1) }
