// What became of each shade, in the words that the user reads.
import unicode
import ./color { Rgb }
import ./flags { Flags, Limits, Reading }
import ./shades { Shade }

// `thumbnail` is a PNG file.
pub data Outcome { shade: Shade, average: Rgb, thumbnail: List<u8> }

pub type Report {
  pub readonly outcomes: List<Outcome>,
  pub readonly limits: Limits,
  readings: List<Reading>,
  flags: List<Flags>,
}

pub fn Report.new(take outcomes: List<Outcome>, limits: Limits) -> Report {
  readings = outcomes.map(outcome => Reading {
    target: Rgb.of(outcome.shade.target).lab(),
    average: outcome.average.lab(),
  })

  judged = flags.judge(readings, limits)
  Report { outcomes, limits, readings, flags: judged }
}

pub fn Report.miss(self, index: Int) -> Text { "ΔE {@readings[index].miss().to_fixed(2)}" }

pub fn Report.warnings(self, index: Int) -> List<Text> {
  var warnings = List<Text>()
  if @flags[index].is_off_target { warnings.push("OFF TARGET") }
  for other in @flags[index].lookalikes {
    shade = @outcomes[other].shade
    gap = flags.gap(@readings, index, other).to_fixed(2)
    aside = if shade.finish == @outcomes[index].shade.finish { "" } else { ", another finish" }
    warnings.push("TOO SIMILAR to {shade.label()} (ΔE {gap}{aside})")
  }

  warnings
}

pub fn Report.summary(self) -> Text {
  off_target = @flags.count(flagged => flagged.is_off_target)
  similar = @flags.count(flagged => not flagged.lookalikes.is_empty())
  "{@outcomes.size.with_noun("shade", "shades")}: {off_target} off target, {similar} too similar to another"
}

// A line for each shade, and the summary.
pub fn Report.lines(self) -> List<Text> {
  rows = List.filled_by(@outcomes.size, index => @cells(index))
  unicode.format_table(rows, []).lines().map(line => copy line.trim_end()) + [@summary()]
}

fn Report.cells(self, index: Int) -> List<Text> {
  Outcome { shade, average, .. } = @outcomes[index]
  [
    shade.label(),
    shade.finish.name,
    "{color.hex(shade.target)} -> {color.hex(average.pixel())}",
    @miss(index),
    @warnings(index).join("; "),
  ]
}
