// The contact sheet. It's one web page with its thumbnails inside, so that it can be sent by
// itself, and so that the reader's own fonts show Chinese names.
import codec
import markup
import parallel
import ./cautions { Caution }
import ./color
import ./listing { Listing, Outputs }
import ./report { Report }
import ./shades { Shade }
import ./variant { Variant }

pub const file_name = "contact-sheet.html"

const style: Html = embed "sheet_style.html"

spec fn shows(whole: Html, inner: Html) -> Bool { whole.text().contains(inner.text()) }

spec fn is_flagged(card_html: Html) -> Bool {
  card_html.text().starts_with(`<figure class="flagged">`)
}

pub fn page(results: Report, cautions: [Caution], outputs: Outputs) -> Html {
  claim every index in 0..results.variants.size { shows(result, card(results, index, outputs)) }
  claim every caution in cautions { shows(result, warning(caution.message())) }

  cards = parallel.filled_by(results.variants.size, index => card(results, index, outputs))
  page_of(introduction(results, cautions), cards)
}

fn page_of(start: Html, cards: [Html]) -> Html {
  claim shows(result, start) and every each in cards { shows(result, each) }

  """
    {start}
    <main>
    {joined(cards)}
    </main>
    </html>
    """
}

fn introduction(results: Report, cautions: [Caution]) -> Html {
  claim every caution in cautions { shows(result, warning(caution.message())) }

  """
    <!doctype html>
    <html lang="en">
    <meta charset="utf-8">
    <meta name="viewport" content="width=device-width, initial-scale=1">
    <title>Shade previews</title>
    {style}
    <h1>{results.summary()}</h1>
    {joined(cautions.map(caution => warning(caution.message())))}
    <p>Colors are averaged away from highlights, and compared by CIEDE2000. A shade is off target
    above ΔE {results.limits.tolerance}, and two are too similar below ΔE {results.limits.similar}.
    Each bar has the target on its left and the result on its right.</p>
    """
}

fn card(results: Report, index: Int, outputs: Outputs) -> Html {
  claim is_flagged(result) == not results.warning_texts(index).is_empty()
  claim shows(result, preview(results.variants[index], outputs))
  claim shows(result, heading(results.variants[index], results.miss(index)))
  claim shows(result, links(results.variants[index].shade, outputs.listings))
  claim every text in results.warning_texts(index) { shows(result, warning(text)) }

  made = results.variants[index]
  figure(
    preview(made, outputs),
    heading(made, results.miss(index)),
    links(made.shade, outputs.listings),
    results.warning_texts(index).map(warning),
  )
}

fn figure(picture: Html, title: Html, more: Html, warnings: [Html]) -> Html {
  claim is_flagged(result) == not warnings.is_empty()
  claim shows(result, picture) and shows(result, title) and shows(result, more)
  claim every each in warnings { shows(result, each) }

  start: Html = if warnings.is_empty() {
    `<figure class="passed">`
  } else {
    `<figure class="flagged">`
  }

  """
    {start}
      {picture}
      <figcaption>
        {title}{more}
        {joined(warnings)}
      </figcaption>
    </figure>
    """
}

fn preview(made: Variant, outputs: Outputs) -> Html {
  Variant { shade, average, thumbnail, .. } = made
  source = Url.picture("data:image/png;base64,{codec.base64(thumbnail)}") else panic("it's a PNG")
  image: Html = "<img src=\"{source}\" alt=\"{shade.name}\">"
  path = if outputs.has_full_picture {
    shade.file_name()
  } else {
    outputs.listings[0].path_for(shade)
  }

  """
    {link(path, image)}
    <svg aria-hidden="true">
      <rect width="50%" height="100%" fill="{color.hex(shade.target)}"/>
      <rect x="50%" width="50%" height="100%" fill="{color.hex(average.pixel())}"/>
    </svg>
    """
}

fn heading(made: Variant, miss: Str) -> Html {
  """
    <h2>{made.shade.label()} <small>{made.shade.finish.name}</small></h2>
    <p>{color.hex(made.shade.target)} → {color.hex(made.average.pixel())} · {miss}</p>
    """
}

fn links(shade: Shade, listings: [Listing]) -> Html {
  claim every wanted in listings { shows(result, sized_link(shade, wanted)) }

  if listings.is_empty() { return "" }
  "<p>Listings:{joined(listings.map(wanted => sized_link(shade, wanted)))}</p>"
}

fn sized_link(shade: Shade, wanted: Listing) -> Html {
  " {link(wanted.path_for(shade), "{wanted.size_name()}")}"
}

// `path` is within the output folder. Its names are added one by one, or its slash would be
// escaped.
fn link(path: Str, label: Html) -> Html {
  (first, rest) = path.cut('/')
  address: Url = if rest is some(name) { "./{first}/{name}" } else { "./{path}" }
  "<a href=\"{address}\">{label}</a>"
}

fn warning(text: Text) -> Html { "<p class='warning'>{text}</p>" }

fn joined(parts: [Html]) -> Html {
  claim every each in parts { shows(result, each) }

  var all: Html = ""
  for next in parts { all.add(next) }

  all
}
