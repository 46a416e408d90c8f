# Lipstick shade previews

A command that recolors one product photo into a whole range of shades. It separates the swatch into broad shading, fine texture and highlights, rebuilds it in each color and finish, and corrects each variant's average color. A contact sheet flags the shades that miss their target or are too similar to tell apart.

## Try it

    stet build
    python3 demo/draw.py tmp/demo
    tmp/main tmp/demo/photo.png tmp/demo/mask.png demo/shades.csv --out tmp/demo/out

That draws a made-up photo and makes sixty shades of it. Open tmp/demo/out/contact-sheet.html, which can also be sent by itself. The full pictures are beside it, with names such as 11-豆沙.png.

## Your own photo

- **The photo** is a PNG in sRGB. Export a JPEG as PNG first. A well-lit shade of medium depth with some highlights works best. A very dark one gives grainy pale variants, and gloss can only brighten highlights that the photo has.
- **The mask** is a PNG of the same size. It's white on the lipstick, black or transparent elsewhere, and gray on soft edges.
- **The shades** are a UTF-8 CSV file. Other columns are ignored.

      name,color,finish
      豆沙,#A5575B,丝绒
      Coral,#F07864,gloss

| Finish | Or | Look |
|-|-|-|
| original | 原样 | as photographed |
| matte | 哑光, 雾面 | no highlights, and clear texture |
| velvet | 丝绒 | softened texture, and a faint sheen |
| satin | 缎光, 缎面 | soft highlights |
| gloss | 水光, 镜面 | smooth, with bright, sharp highlights |
| shimmer | 珠光 | soft highlights, and flecks of pearl |

| Option | Meaning |
|-|-|
| `--tolerance N` | Flag a variant whose average is more than N from its target, in CIEDE2000. The default is 1. |
| `--similar N` | Flag two variants that are less than N apart. The default is 2. |
| `--layers` | Also write pictures of the three layers, and of the pixels that averages are taken from. |

It exits with 0 when everything was written, even if shades are flagged, with 2 for a bad input, and with 3 if an output couldn't be saved.

On four cores with AVX-512, sixty shades of a 24-megapixel photo take about a second and 250 MB of memory if the mask covers a quarter of it, or 3 seconds and 630 MB if it covers all of it. Without AVX-512, allow up to twice as long.

## How it works

These modules in src/ are the steps, in order.

| Module | Step |
|-|-|
| zlib/inflate, png/lines | Decode the photo and the mask, on all cores. |
| region, mask | Keep the mask as spans of each row, and cut out just their pixels. No later step spends time or memory on the rest. |
| layers | Finds highlights by their lack of tint, and splits the rest into shading and texture. It uses the SIMD guided filter in window. |
| png/template | Compresses what's outside the mask once, for all the files. |
| rebuild | Mixes the layers around a new pigment, as the table in finish says. curve turns the light into bytes. |
| variant | Fits the pigment to the target. Then it makes up to ten shades of one finish together, a band of rows at a time: each band is rebuilt, measured by tally, pasted, compressed and saved, so no variant is ever whole in memory. |
| flags, report, sheet | Judge the measurements, and show them. |

src/plain/ has slow, simple versions of the fast steps. Only the tests use them.

## What's proved

- A black or transparent pixel of the mask has no coverage, and a row's spans hold just the pixels that have some. The swatch's rectangle holds every span.
- Pasting into a line of the photo changes no byte outside that row's spans. Each pixel of a span gets the color that it's handed, and keeps its alpha.
- Two lines that differ only outside their row's spans give the same pixels when they're cut out.
- Given the measured colors, a variant is flagged as off target exactly when it isn't within tolerance, and two variants name each other exactly when they're too similar.

## What's only tested

- That each line is cut and pasted with the right row of spans, in the right place, and that each span is handed the right colors.
- Reading and writing PNG, with the parts that the files share, and so that the saved files keep the pixels outside the mask. A script checks the demo's files, and a 24-megapixel one, with a reader of its own.
- That the whole command gives the same swatch whatever surrounds it, and that the backdrop in a soft edge doesn't spread inward.
- Correcting and measuring the average color, the CIEDE2000 formula (against published values), and showing the flags on the sheet.
- That the fast steps match the plain versions: inflating, the window filters, the layers, and each variant's pixels, average and thumbnail. The quick sRGB curve is tried on both sides of every boundary between two bytes.
- That variants look real. The tests use drawn swatches whose layers are known, and no photo from a camera.

Each run checks that no output would overwrite an input, before it writes anything. Many indexes and sums are checked as it runs, so it isn't proved never to panic.
