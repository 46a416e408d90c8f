# Lipstick shade previews

A command that recolors one product photo into a whole range of shades. It separates the swatch into broad shading, fine texture and highlights, rebuilds it in each color and finish, and corrects each variant's average color. A contact sheet flags the shades that miss their target or are too similar to tell apart. It can also make small listing pictures for a shop's pages.

## Try it

    stet build
    python3 demo/draw.py tmp/demo
    tmp/main tmp/demo/photo.png tmp/demo/mask.png demo/shades.csv --out tmp/demo/out

That draws a made-up photo and makes sixty shades of it. Open tmp/demo/out/contact-sheet.html, which can also be sent by itself. The full pictures are beside it, with names such as 11-豆沙.png.

## Your own photo

- **The photo** is a PNG in sRGB. Export a JPEG as PNG first, with any rotation applied. A well-lit shade of medium depth with some highlights works best. A very dark one gives grainy pale variants, and gloss can only brighten highlights that the photo has. They come out white, whatever the light's color. If more than 1 in 20 of the lipstick's solid pixels have a channel at 255 without being pure white, dark shades may turn gray there, and a caution says that it's overexposed.
- **The mask** is a PNG of the same size. It's white on the lipstick, black or transparent elsewhere, and gray on soft edges.
- **To mask a cut-out** that has only the lipstick, use its alpha saved in gray, or a mask that's all white. For an 8-bit photo they give the same result. If it has packaging too, paint that black. The mask may be loose over haze: only a *solid* pixel, whose mask and alpha are both at least 250 of 255, counts toward the lipstick's color. The others are recolored, and keep their alpha.
- **A mask that only looks white,** as a soft brush can leave it, isn't solid either. Such a part comes out in its shade, but without its gloss and texture. There's a caution if it's more than a tenth of the swatch, with each pixel weighed by the smaller of its mask and alpha.
- **The shades** are a UTF-8 CSV file. Other columns are ignored.

      name,color,finish
      豆沙,#A5575B,丝绒
      Coral,#F07864,gloss

| Finish | Or | Look |
|-|-|-|
| original | 原样 | as photographed |
| matte | 哑光, 雾面 | no highlights, and clear texture |
| velvet | 丝绒 | softened texture, and a faint sheen |
| satin | 缎光, 缎面 | soft highlights |
| gloss | 水光, 镜面 | smooth, with bright, sharp highlights |
| shimmer | 珠光 | soft highlights, and flecks of pearl |

| Option | Meaning |
|-|-|
| `--tolerance N` | Flag a variant whose average is more than N from its target, in CIEDE2000. The default is 1. |
| `--similar N` | Flag two variants that are less than N apart. The default is 2. |
| `--layers` | Also write pictures of the three layers, and of the pixels that averages are taken from. |
| `--listing 800x800` | Also write a listing of each shade, of exactly this width and height, each from 1 to 3000. Give up to eight, of different sizes. |
| `--listing 750x1000:200,100,3000,3800` | The same, from a crop: its left, top, width and height in the photo's pixels, counted from 0. |
| `--background COLOR` | What shows around a listing's picture, and through its transparent parts. The default is `'#FFFFFF'`. |
| `--only-listings` | Leave out the full pictures. |
| `--clean` | Remove the old pictures from the output folder. Read the warning below first. |

A *listing* shows the whole photo or crop, shrunk to fit and centered, and never cut off or enlarged. It's an 8-bit RGB PNG with the photo's color profile, and no alpha, resolution or EXIF. Each size has its own folder, as in 800x800/11-豆沙.png, and each card on the sheet links to its listings.

`--clean` removes the *leftovers*, and prints how many after the summary. A leftover is a file that this run doesn't write, and is one of these:

- **A shade's picture,** directly in the output folder or in a size's folder there. Its name is two or more digits, a dash, at least one more character, and `.png` in lower case. With `--only-listings`, that includes an earlier run's full pictures.
- **A picture of `--layers`,** directly in the output folder.

A size's folder is any whose name `--listing` could give it, whether or not this run asks for that size, and it goes too if it ends up empty. Other files and folders stay, and `--clean` removes or follows no symbolic link there. With or without it, a link at the contact sheet's name is replaced by the sheet. A run that's refused, or can't save a picture, removes no leftover.

**Warning: names alone decide what `--clean` removes.** A file of your own called 2027-01-08.png or 800x800/01-banner.png is removed for good, so keep such files out of the output folder.

Among the bad inputs, which are refused before anything is written or removed:

- **A turned photo or mask,** whose EXIF has an orientation from 2 to 8, as a phone's often does. The files can't say which way up the mask was drawn, so apply the rotation and save the file again.
- **No solid pixel,** because the mask has no white, or the photo is too transparent under all of it.
- **A crop** that goes past the photo's edge, or holds no solid pixel.
- **A photo, mask or list that `--clean` would remove.** Move it, rename it or choose another folder.

A folder is for one run at a time. Two runs at once don't take turns, so one's sheet may describe the other's pictures. Without `--clean`, a run leaves any files that aren't its own.

It exits with 0 when everything was written, even if shades are flagged, with 2 for a bad input, and with 3 if an output couldn't be saved or printed, or a leftover couldn't be removed. If the report's reader stops early, as `head` does, it exits with 141, and the files are all there.

On four cores with AVX-512, sixty shades of a 24-megapixel photo take about a second and 250 MB of memory if the mask covers a quarter of it, or 3 seconds and 650 MB if it covers all of it. A cut-out that's mostly haze under such a mask takes about 4 seconds and 710 MB. Without AVX-512, allow up to twice as long.

Listings of 800x800 and 750x1000 bring that to about 3 seconds, or 8 if the mask covers everything, and take 50 MB more. The most that can be asked for, eight listings of about 3000x3000 under such a mask, takes 40 seconds and 1.9 GB.

## What can fool it

- **A second tone,** as when a bullet and its smear differ. Light is taken for a highlight only if each of red, green and blue gains at least a quarter of it. So a part that's more orange, with no more blue, comes out in the shade, a little lighter or darker. But one that's paler or pinker, or far brighter than what's around it, can't be told from a highlight. It comes out grayish, and isn't measured. Check layer-highlights.png, and mask such a part for a run of its own.
- **Lens flare** can be taken for a highlight in the deepest shadows, which then come out gray.
- **Dust** can dim the gloss, since a few white specks can be taken for the brightest highlights. Retouch them first.
- **A soft edge that was blended in sRGB bytes,** as many editors flatten a cut-out, keeps a fringe of the old shade. Use the cut-out itself.

None of these gets a flag or a caution.

## How it works

These modules in src/ are the steps, in order.

| Module | Step |
|-|-|
| zlib/inflate, png/lines | Decode the photo and the mask, on all cores. png/exif notices one that's turned. |
| region, mask | Keep the mask as spans of each row, and cut out just their pixels. No later step spends time or memory on the rest. |
| defects | Notices a swatch that's overexposed, or too little of which is solid. |
| layers | Finds highlights by their lack of tint, and splits the rest into shading and texture. It uses the SIMD guided filter in window. |
| png/template, png/division | Compress what's outside the mask once, for all the files. |
| listing, patches, shrink | Fit each crop in its listing, and divide it into a patch for each shrunk pixel. What no shade changes is averaged once, and each variant adds its own masked pixels as they're painted. |
| batching | Deals the shades out to the cores, up to ten of one finish at a time, or fewer if their listings are large. |
| rebuild | Mixes the layers around a new pigment, as the table in finish says. curve turns the light into bytes. |
| variant | Fits the pigment to the target, short of flattening the shading. Then it makes a batch's shades together, a band of rows at a time: each band is rebuilt, measured by tally, pasted on a png/canvas, compressed and saved, so no variant is ever whole in memory. |
| leftovers | Says which names `--clean` takes for pictures. main finds those files and removes them. |
| flags, report, sheet | Judge the measurements, and show them. |

src/plain/ has slow, simple versions of the fast steps. Only the tests use them. history, png/layout and the proofs/ folders hold only definitions and lemmas for the claims. No variant is ever whole in memory, so the claims about its picture read a record of it that only proofs keep.

## What's proved

The proofs begin with the decoded photo and mask, and end before a picture is compressed. So reading the files and options, compressing, and putting each PNG file together are only tested. So is the code that hands one proved step's result to the next, such as the decoded mask to `Product.new`, or a piece of a picture to its file.

| What's proved | Claimed by | What's only tested |
|-|-|-|
| **The mask is used as you drew it.** A pixel's coverage is the mask's brightest channel times the mask's alpha. Where the photo is fully transparent, it's outside the mask. | `masked_in`, `Mask.new`, `Product.new` | |
| **A photo and mask are refused** exactly when their sizes differ or no pixel is solid, and a crop exactly when it goes past the edge or holds no solid pixel. Nothing is written or removed until all are accepted. | `Product.new`, `run` | The messages, and refusing a file that's damaged or turned. |
| **Colors outside the mask don't reach the layers.** Shading, texture and highlights are made from the masked pixels alone. | `outside_never_bleeds_in`, `Product.new` | That painting reads only the layers, and that the backdrop in a soft edge doesn't spread inward. |
| **Outside the mask, a full picture is the photo,** byte for byte. Each pixel inside gets the color that was painted for it, and keeps its alpha. Exactly that picture goes to be compressed. | `Product.paste`, `variant.make`, the types `Product` and `Template` | Which colors are painted. |
| **A shade's average is measured on its finished pixels.** It's the mean light of the solid ones that weren't taken for highlights. | `variant.make`, `Tally.add`, `layers.separate` | Turning bytes into light, and finding the highlights. A large part of the swatch can be mistaken for one, and its color then goes unchecked (see "What can fool it"). `--layers` shows what was measured. |
| **Every shade of the list is made once,** and the results are in the list's order. Its pigment is worked out from its own target and finish. Its picture, average, thumbnail and listings all start from the same painted pixels. | `variant.make`, `save_variants` | That it's painted in that pigment, how close it comes to the target, and shrinking the thumbnail. |
| **A listing's layout is right:** the crop is shrunk to fit, to the nearest pixel, centered and never enlarged. When a line is shrunk, each pixel counts by how much of it lies in the new one. | `Listing.place`, `Patches.totals`, `weight` and `reach` | Drawing the listing, and so its pixels' colors. |
| **A full picture is written to its own shade's file,** which gets its name only after the writing has succeeded. | `Unfinished.write_band` and `finish`, `save_piece`, `save_picture` | That every picture and listing does get saved, whole, that a failed save stops the run, and that no two shades have the same file name. |
| **A shade is flagged** exactly when its average isn't within tolerance, or is too similar to another's. Its row of the report and its card have each of its warnings, and the saved sheet has every card, with its preview, heading and links. | `Report.warnings` and `lines`, `sheet.card` and `page`, `run` | The color difference itself (CIELAB and CIEDE2000), the summary's counts, printing the rows, and the HTML within each part of a card. |
| **A swatch gets the caution that it isn't solid, or is overexposed,** exactly when it's over that limit. In a run that succeeds, the saved sheet has each caution, and they're all passed on to be logged. | `defects`, `Product.new` and `cautions`, `sheet.page`, `run` | Their wording, printing them on standard error, and when the other cautions are given. |
| **Each output and leftover is checked against your inputs** before it's saved or removed, and the run goes on only if it's none of them. | `run`, `save_batch` | That the pictures and leftovers that were checked are the very files that get saved or removed. |
| **The step that removes leftovers** runs only with `--clean`, after the step that saves the pictures and before the sheet is made. It removes nothing at the path of one of the run's own pictures. The check for a shade's name accepts exactly the form given above. | `run`, `is_shade_name` | Which files go: that only those with a picture's name, in the places given above, are removed, and that links and other folders stay. That every leftover is removed and counted. That without `--clean`, only the old sheet is removed. |

## What's only tested

Besides the last column above:

- That the saved files keep the pixels outside the mask. The decoder is compared with a plain writer, and a script checks the demo's files, and a 24-megapixel one, with a reader of its own.
- That the fast steps match the plain versions: inflating, the window filters, the layers, and each variant's pixels and thumbnail. The quick sRGB curve is tried on both sides of every boundary between two bytes.
- That each listing pixel is within 1 of its patch's true average, that a patch of one opaque color is exact, and that a patch with no masked pixel is the same in every shade. The tests compare random photos, masks and crops with a plain version in floats, and a script checks listings of 24 megapixels.
- That asking for listings changes no full picture, average or flag, that `--only-listings` changes no listing, and which of the photo's chunks a listing keeps.
- That `--clean` leaves exactly one listing of each shade in each size that was asked for, and changes no picture, average or flag. The tests compare a folder that random runs have used with a new one. A disk that ignores case is only simulated.
- That a partly transparent pixel's color changes no solid pixel, average or flag, and that none of the old shade is left where the mask covers as much as the alpha. The tests draw masks and alphas at random.
- That no highlight spreads into a part that isn't solid, that a more orange tone isn't taken for one, and that no target flattens the shading. The tests draw highlights, tones, and ramps and steps of light at random. A script checks that the demo has its flags and no caution.
- That variants look real. The tests use drawn swatches whose layers are known, some with noise and glare, and no photo from a camera.
- Reading the list of shades and EXIF's orientation, and the pictures of `--layers`.

## What's checked as it runs

Whether an output would overwrite an input, or a leftover is one, is asked of the file system once, before anything is written, so a file that another program moves afterward isn't covered. Many indexes, sizes and sums are checked as it runs, so it isn't proved never to panic.
