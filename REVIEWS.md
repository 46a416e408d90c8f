# Reviews

## 2027-01-08, of fad7994

### Bugs, worst first
For 1 to 3, the photo is 200 by 100 in 8-bit RGB, and the mask is all white. Each run exits with 0. All the photos were drawn, since there was no camera's photo to try.

**1. Where a bright lipstick's red reaches 255, dark shades turn gray, with no flag.**
- *Input:* a matte coral with no highlight, lit more toward the right. Column x is #F07864 times 0.5 + x/200 in linear light, clipped at 255 as a camera does. It runs from #B05647 to #FF9079, and only red clips. The list is `c,#4E1420,satin`.
- *Right answer:* a dark cherry that's a little lighter on the right. The same photo at 0.7 of the exposure gives that, with #5D1A28 at (195, 50). Failing that, a flag or a caution about the exposure. Rule 5 says that a variant keeps the photo's shading and looks real, and rule 3 that it meets its target away from highlights or is flagged.
- *What it did:* the right 27% of the swatch fades to gray, with **#947C7F** at (195, 50). The whole swatch averages #5F373D. The report says `#4E1420 -> #4E1420  ΔE 0.02`, with no flag, and `--layers` shows that the gray part wasn't measured. The only caution says that the swatch has no highlights. `original` gives #724D52 there, with or without a real highlight elsewhere in the photo.

**2. A part of the swatch that's a little more orange comes out grayish, with no flag.** A bullet and its smear can differ like this.
- *Input:* the first 120 columns are #AD2430, and the rest #B43C24. A highlight of #F0D0D0 covers x and y from 40 to 49. The list is `a,#4E1420,original` and `b,#8C1F28,gloss`.
- *Right answer:* both parts in the target's color, the right one a little lighter, or else a flag (rules 3 and 5). The right part can't be the left one under a highlight, since it has less blue.
- *What it did:* at (170, 50), a is **#592A32** and b is **#983C41**, beside #4E1420 and #8C1E27 on the left. That 40% of the swatch isn't measured, so the report gives ΔE 0.00 and 0.11, with no flag or caution.

**3. Highlights lose the color of the light.**
- *Input:* all #AD2430, but for a warm highlight of #F6A376 on x and y from 40 to 49. That's the lipstick plus (0.5, 0.35, 0.15) in linear light. The list is `a,#AD2430,original` and `b,#000000,original`.
- *Right answer:* at (45, 45), about #F6A376 in a, which is the photo's own shade "as photographed", and about #BCA06C in b. Rule 5 says that highlights "stay the color of the light". If the owner meant white, then it's the rule that needs mending.
- *What it did:* a has the pink **#DD999C**, and b the plain gray **#959595**, with no caution.

**4. Two small ones.**
- If `out/contact-sheet.html` is a symbolic link to `notes.txt` beside it, a run with `--clean` removes the link, puts the sheet there and exits with 0. README.md says that no link there is removed, and a link at a picture's name does stay, with exit 3. notes.txt is unharmed.
- A list whose first line is `,,`, as a spreadsheet saves an empty row above the titles, is refused with "its first line has no column called name". NOTES.md says that blank rows are skipped, as an empty first line is.

### For the owner to decide
I tried each of these. All but the last are known gaps.
- **Should `--clean` spare files that no run wrote?** It removed my photos `out/2027-01-08.png` and `out/11-11促销.png` for good, and the full pictures of another job whose `--out` was `out/800x800`. It prints a count, but no names.
- **Should a second run into a folder wait, or be refused?** With lists of 60 and 2 shades and `--clean` at once, both runs finished without an error, and left 50, 53, 60 or 62 listings in `7x7`. So rule 12 holds only for one run at a time.
- **Should `--clean` look again before it removes?** A file that I moved onto a leftover's name during the run was removed, and a picture that I added to a size's folder then stayed.
- **Should `--clean` remove a stopped run's hidden files?** Ctrl-C or a kill on 24 megapixels left 28 of them, about 270 MB. They go when the same pictures are written again, but stay if the list has changed or with `--only-listings`.
- **Should a link in a size's folder be reported?** `7x7/09-x.png` stays, as the ticket asks, and would be uploaded as an extra listing.
- **Should a gray photo that loses its profile get a caution?** It gets none.
- **May an input in the output folder be a link to elsewhere?** With `--out .`, such a photo is refused with 2, "access is denied" and advice about package.stet. With `--out out` it works.

### What I tried, and found right
- About 7,900 random runs of small, thin, 16-bit and partly transparent photos, with ragged masks, crops and `--clean`. Read back with libpng, the pixels outside the mask, alphas, averages, listings, files left and refusals were all right.
- 650 runs on files that libpng wrote, of up to 6 megapixels, with random color types, depths, filters, interlacing and compression.
- Sixty shades of 24 megapixels, with a listing, under seven masks, including a checkerboard and noise. The worst took 16 seconds, and the largest 1.5 GB.
- Lists with a BOM, quotes, markup, long names, emoji and private-use characters, and one of 11,225 shades.
- `--clean` with many spellings of `--out`, odd names, links, a run's own picture as the photo, inputs from pipes, and a photo that's cut short.

I didn't try a disk that's full or that ignores case.
