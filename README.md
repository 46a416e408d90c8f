# Lipstick shade previews

This command recolors one lipstick photo into a whole range of shades, so that a brand can have draft pictures without photographing each one. It keeps the photo's shading, texture and gloss, and leaves the packaging as it is. It also writes a contact sheet that flags the shades that need a second look.

## Try it

These commands draw a made-up photo and make sixty shades of it:

    stet build
    python3 demo/draw.py tmp/demo
    tmp/main tmp/demo/photo.png tmp/demo/mask.png demo/shades.csv --out tmp/demo/out

The report has a line for each shade, with its target and then the average color that it reached. Here are three of them, and the summary:

    03 胭脂      velvet   #9D2933 -> #9D2933  ΔE 0.01
    11 豆沙      velvet   #A5575B -> #A5575B  ΔE 0.02  TOO SIMILAR to 14 干枯玫瑰 (ΔE 0.83)
    60 墨玉      shimmer  #0A0A0C -> #202020  ΔE 5.90  OFF TARGET
    60 shades: 2 off target, 4 too similar to another

ΔE is the difference between two colors by CIEDE2000, and 1 is about the least that people notice. There are two flags:

- **OFF TARGET** means that the shade's average, away from highlights, is more than 1 from its target. Here, shimmer's flecks lighten a black. The picture is still written.
- **TOO SIMILAR** means that two shades came out less than 2 apart, so a shopper may not tell them apart.

Open tmp/demo/out/contact-sheet.html to see them all. That page can be sent by itself. The full pictures are beside it, with names such as 11-豆沙.png.

## Use your own photo

- **The photo** is a PNG in sRGB. Apply any rotation before you export it. A well-lit shade of medium depth with some highlights works best.
- **The mask** is a PNG of the same size. Paint it pure white on the lipstick, black elsewhere, and gray only on soft edges. For a cut-out that has only the lipstick, a mask that's all white will do.
- **The list of shades** is a UTF-8 CSV file like this one. Other columns are ignored.

      name,color,finish
      豆沙,#A5575B,丝绒
      Coral,#F07864,gloss

| Finish | Or | Look |
|-|-|-|
| original | 原样 | as photographed |
| matte | 哑光, 雾面 | no highlights, and clear texture |
| velvet | 丝绒 | softened texture, and a faint sheen |
| satin | 缎光, 缎面 | soft highlights |
| gloss | 水光, 镜面 | smooth, with bright, sharp highlights |
| shimmer | 珠光 | soft highlights, and flecks of pearl |

The lipstick's color is taken from its *solid* pixels, where the mask and the photo's alpha are both at least 250 of 255. You get a *caution*, on the sheet and on standard error, if the photo isn't in sRGB, if much of the lipstick isn't solid, if it's overexposed, or if it has no highlights.

| Option | What it does |
|-|-|
| `--tolerance N` | Sets the limit for OFF TARGET. |
| `--similar N` | Sets the limit for TOO SIMILAR. |
| `--layers` | Also writes pictures of the shading, the texture, the highlights and the pixels that were measured. |
| `--listing 800x800` | Also writes each shade as a *listing*, a small picture for a shop's page, such as 800x800/11-豆沙.png. The photo is shrunk to fit and centered. You can give eight different sizes, with sides from 1 to 3000. |
| `--listing 750x1000:200,100,3000,3800` | Does the same from a crop, given as its left, top, width and height in pixels, counted from 0. |
| `--background COLOR` | Sets the color around and behind a listing's picture. The default is `'#FFFFFF'`. |
| `--only-listings` | Leaves out the full pictures. |
| `--clean` | Removes the old pictures from the output folder, and prints how many after the summary. |

**Warning: names alone decide what `--clean` removes.** It looks in the output folder, and in its folders that are named like a size. Any file there that this run doesn't write goes if its name is two or more digits, a dash, something more and `.png`, and so do old pictures of `--layers`. A file of your own called 2027-01-08.png or 800x800/01-banner.png is removed for good, so keep such files out of the output folder.

Use an output folder for one run at a time. The command exits with 0 even if shades are flagged, with 2 if it refuses an input, and with 3 if it can't save, print or remove something. [NOTES.md](NOTES.md) has the exact rules.

## What can fool it

None of these gets a flag or a caution.

- **A second tone,** as when a bullet and its smear differ, may be taken for a highlight if it's paler, pinker or far brighter. It then comes out grayish, and isn't measured. Look at layer-highlights.png, and mask that part for a run of its own.
- **Lens flare** can be taken for a highlight in the deepest shadows, which then come out gray.
- **Dust** can dim the gloss, since a few white specks can be taken for the brightest highlights. Retouch them first.
- **A soft edge that was blended in sRGB bytes,** as many editors flatten a cut-out, keeps a fringe of the old shade. Use the cut-out itself.
- **A very dark lipstick** gives grainy pale shades.

## Time and memory

These figures are for sixty shades of a 24-megapixel photo, on four cores with AVX-512. Without AVX-512, allow up to twice as long.

| The run | Seconds | Memory |
|-|-|-|
| The mask covers a quarter of the photo. | 1 | 300 MB |
| The mask covers all of it. | 3 | 650 MB |
| It covers all of a cut-out that's mostly haze. | 4 | 710 MB |
| The mask is mostly gray. | 3 | 1.4 GB |
| It covers everything, with listings of 800x800 and 750x1000. | 8 | 700 MB |
| It covers everything, with eight listings of about 3000x3000. | 40 | 1.9 GB |

## What's proved

`stet prove` checks these for every input. The proofs begin with the decoded photo and mask, and end before a picture is compressed.

- Outside the mask, a full picture is the photo, byte for byte, and every pixel keeps its alpha.
- The mask is used as you drew it, except where the photo is fully transparent. The shading, texture and highlights are made from the masked pixels alone.
- Each shade of the list is made once, and reported in the list's order. Its average is measured on its finished pixels, over the solid ones that weren't taken for highlights.
- A shade is flagged exactly when it's off target or too similar to another, and the saved sheet has every shade with its flags.
- A swatch gets the caution that it isn't solid, or is overexposed, exactly when it's over that limit, and the saved sheet has every caution.
- A decoded photo and mask are refused exactly when their sizes differ or no pixel is solid, and a crop exactly when it goes past the edge or holds no solid pixel. Nothing is written or removed until all are accepted.
- The place of a listing's picture is worked out correctly: it's shrunk to fit, centered and never enlarged.
- A full picture is written to its own shade's file, which gets its name only after the writing has succeeded.
- Each output, and each file that `--clean` removes, is first checked not to be one of your inputs. That check is made once as the run starts, so it misses a file that's moved afterward.
- The step that removes old pictures runs only with `--clean`, and after the step that saves the new ones. It removes nothing at the path of a new one.

## What's only tested

`stet test --scripts` checks the rest, on drawn photos and on none from a camera.

- **How the pictures look** is only tested. That covers finding the highlights, painting each shade from the layers alone, soft edges and cut-outs, how close a shade comes to its target, and that no target flattens the shading.
- **The color math** is only tested, from turning bytes into light to ΔE itself. So are the pixels of the listings and of the sheet's previews.
- **Reading and writing** are only tested. That covers the options, the list, decoding and compressing PNG files, refusing one that's damaged or turned, and the wording and printing of the report, the sheet and the messages. So is when the other two cautions are given.
- **What happens on the disk** is only tested. That covers that every picture gets saved whole under a name of its own, that a failed save stops the run, that the files that were checked are the very ones saved or removed, which files `--clean` removes and leaves, and that without it only the old sheet is removed.
- **The code between the proved steps,** which hands one's result to the next, is only tested.

Many indexes, sizes and sums are checked as the program runs, so it isn't proved never to panic.

## Finding your way in the code

Start at `run` in src/main.stet. These modules in src/ are its steps, in order.

| Modules | What they do |
|-|-|
| command/ | These parts of main read the options and inputs, guard the inputs, save the pictures and carry out `--clean`. |
| png/, zlib/ | They decode and encode PNG files. What's outside the mask is compressed once for all the shades. |
| mask, region | They cut out the masked pixels, so that no later step spends time on the rest. |
| layers, window, fill | They split the swatch into highlights, shading and texture. |
| product, cautions | They hold what all the shades have in common, and decide the cautions. |
| batching, variant, rebuild, tally | They deal the shades out to the cores, and paint and measure them a band of rows at a time. |
| listing, patches, shrink, thumbnail | They make the listings and the sheet's previews. |
| flags, report, sheet | They judge the measurements, and show them. |

A module's tests are beside it. src/runs/ tests whole runs on a simulated machine, src/plain/ has slow versions that the fast steps are compared with, and the scripts in test/ run the built program. history, png/layout and the proofs/ folders in src/ serve only the claims.
