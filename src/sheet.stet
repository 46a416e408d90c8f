// The contact sheet. It's one web page with its thumbnails inside, so that it can be sent by
// itself, and so that the reader's own fonts show Chinese names.
import codec
import markup
import parallel
import ./color
import ./report { Outcome, Report }

pub const file_name = "contact-sheet.html"

const style: Html = embed "sheet_style.html"

pub fn page(results: Report, cautions: [Text]) -> Html {
  cards = parallel.filled_by(results.outcomes.size, index => card(results, index))
  """
    <!doctype html>
    <html lang="en">
    <meta charset="utf-8">
    <meta name="viewport" content="width=device-width, initial-scale=1">
    <title>Shade previews</title>
    {style}
    <h1>{results.summary()}</h1>
    {cautions.map(warning)}
    <p>Colors are averaged away from highlights, and compared by CIEDE2000. A shade is off target
    above ΔE {results.limits.tolerance}, and two are too similar below ΔE {results.limits.similar}.
    Each bar has the target on its left and the result on its right.</p>
    <main>
    {cards}
    </main>
    </html>
    """
}

fn card(results: Report, index: Int) -> Html {
  Outcome { shade, average, thumbnail } = results.outcomes[index]
  source = Url.picture("data:image/png;base64,{codec.base64(thumbnail)}") else panic("it's a PNG")
  (target, reached) = (color.hex(shade.target), color.hex(average.pixel()))
  warnings = results.warnings(index).map(warning)
  """
    <figure class="{if warnings.is_empty() { "passed" } else { "flagged" }}">
      <a href="./{shade.file_name()}"><img src="{source}" alt="{shade.name}"></a>
      <svg aria-hidden="true">
        <rect width="50%" height="100%" fill="{target}"/>
        <rect x="50%" width="50%" height="100%" fill="{reached}"/>
      </svg>
      <figcaption>
        <h2>{shade.label()} <small>{shade.finish.name}</small></h2>
        <p>{target} → {reached} · {results.miss(index)}</p>
        {warnings}
      </figcaption>
    </figure>
    """
}

fn warning(text: Text) -> Html { "<p class='warning'>{text}</p>" }
