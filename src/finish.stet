// What each finish makes of the photo's layers.
// - `shading` and `texture` scale those layers' contrast.
// - `peak` is how bright the strong highlights become. With none, they stay as photographed.
// - `scatter` is the share of the highlights that's spread into a soft sheen.
// - `sparkle` is the brightness of flecks of pearl pigment.
pub table Finish | shading: F32 | texture: F32 | peak: F32? | scatter: F32 | sparkle: F32 {
  original       | 1.0          | 1.0          | none       | 0.0          | 0.0
  matte          | 0.85         | 1.15         | 0.02       | 1.0          | 0.0
  velvet         | 0.8          | 0.7          | 0.1        | 1.0          | 0.0
  satin          | 0.95         | 0.9          | 0.3        | 0.55         | 0.0
  gloss          | 1.0          | 0.55         | 0.9        | 0.1          | 0.0
  shimmer        | 1.0          | 0.9          | 0.45       | 0.45         | 0.55
}

table from_chinese(word: Str) -> Finish? {
  "原样"           => :original
  "哑光" or "雾面" => :matte
  "丝绒"           => :velvet
  "缎光" or "缎面" => :satin
  "水光" or "镜面" => :gloss
  "珠光"           => :shimmer
  else             => none
}

pub fn Finish.parse(word: Str) -> Finish? {
  Finish.from_name(word.lower_ascii()) else from_chinese(word)
}
