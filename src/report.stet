// What became of each shade, in the words that the user reads.
import unicode
import ./color { Rgb }
import ./flags { Flags, Limits, Reading }
import ./variant { Variant }

pub type Report {
  pub readonly variants: List<Variant>,
  pub readonly limits: Limits,
  readings: List<Reading>,
  flags: List<Flags>,
}
  claim @flags.size == @variants.size and @readings.size == @variants.size
  claim every i, made in @variants { @flags.get(i)?.is_off_target == is_off_target(made, @limits) }
  claim every i, flagged in @flags {
    every other: Int {
      flagged.lookalikes.has(other) == are_too_similar(@variants, i, other, @limits)
    }
  }

// A NaN isn't within any tolerance.
pub spec fn is_off_target(made: Variant, limits: Limits) -> Bool {
  not (made.average.lab().difference(Rgb.of(made.shade.target).lab()) <= limits.tolerance)
}

pub spec fn are_too_similar(variants: [Variant], one: Int, other: Int, limits: Limits) -> Bool {
  one != other
    and variants.get(min(one, other)) is some(first)
    and variants.get(max(one, other)) is some(second)
    and not (first.average.lab().difference(second.average.lab()) >= limits.similar)
}

pub fn Report.new(take variants: List<Variant>, limits: Limits) -> Report {
  claim identical(result.variants, variants) and identical(result.limits, limits)

  readings = variants.map(made => Reading {
    target: Rgb.of(made.shade.target).lab(),
    average: made.average.lab(),
  })

  judged = flags.judge(readings, limits)
  Report { variants, limits, readings, flags: judged }
}

pub fn Report.miss(self, index: Int) -> Text { "ΔE {@readings[index].miss().to_fixed(2)}" }

// `too_similar` has the other variant's index.
pub type Warning = off_target | too_similar(Int)

pub spec fn Report.deserves(self, index: Int, warning: Warning) -> Bool {
  match warning {
    :off_target => @variants.get(index) is some(made) and is_off_target(made, @limits)
    :too_similar(other) => are_too_similar(@variants, index, other, @limits)
  }
}

pub fn Report.warnings(self, index: Int) -> List<Warning> {
  claim every warning: Warning { result.has(warning) == @deserves(index, warning) }

  var warnings = List<Warning>()
  if @flags[index].is_off_target { warnings.push(:off_target) }
  warnings + @flags[index].lookalikes.map(other => Warning.too_similar(other))
}

pub fn Report.wording(self, index: Int, warning: Warning) -> Text {
  claim match warning {
    :off_target => result == "OFF TARGET"
    :too_similar(other) => result.starts_with("TOO SIMILAR to {@variants[other].shade.label()} (")
  }

  :too_similar(other) = warning else return "OFF TARGET"
  shade = @variants[other].shade
  gap = flags.gap(@readings, index, other).to_fixed(2)
  aside = if shade.finish == @variants[index].shade.finish { "" } else { ", another finish" }
  "TOO SIMILAR to {shade.label()} (ΔE {gap}{aside})"
}

pub fn Report.warning_texts(self, index: Int) -> List<Text> {
  claim result.size == @warnings(index).size
  claim every i, warning in @warnings(index) { result[i] == @wording(index, warning) }

  @warnings(index).map(warning => @wording(index, warning))
}

pub fn Report.summary(self) -> Text {
  off_target = @flags.count(flagged => flagged.is_off_target)
  similar = @flags.count(flagged => not flagged.lookalikes.is_empty())
  "{@variants.size.with_noun("shade", "shades")}: {off_target} off target, {similar} too similar to another"
}

// A line for each shade, and the summary.
pub fn Report.lines(self) -> List<Text> {
  claim before unicode.format_table(rows, _) {
    rows.size == @variants.size and every index, row in rows { row == @cells(index) }
  }

  rows = List.filled_by(@variants.size, index => @cells(index))
  unicode.format_table(rows, []).lines().map(line => copy line.trim_end()) + [@summary()]
}

fn Report.cells(self, index: Int) -> List<Text> {
  claim result.first() == @variants[index].shade.label()
  claim result.get(2)
    == "{color.hex(@variants[index].shade.target)} -> {color.hex(@variants[index].average.pixel())}"
  claim result.last() == @warning_texts(index).join("; ")

  Variant { shade, average, .. } = @variants[index]
  [
    shade.label(),
    shade.finish.name,
    "{color.hex(shade.target)} -> {color.hex(average.pixel())}",
    @miss(index),
    @warning_texts(index).join("; "),
  ]
}
