# Reviews

## 2027-01-08, of fad7994

### Bugs, worst first
For 1 to 3, the photo is 200 by 100 in 8-bit RGB, and the mask is all white. Each run exits with 0. All the photos were drawn, since there was no camera's photo to try.

**1. Where a bright lipstick's red reaches 255, dark shades turn gray, with no flag.**
- *Input:* a matte coral with no highlight, lit more toward the right. Column x is #F07864 times 0.5 + x/200 in linear light, clipped at 255 as a camera does. It runs from #B05647 to #FF9079, and only red clips. The list is `c,#4E1420,satin`.
- *Right answer:* a dark cherry that's a little lighter on the right. The same photo at 0.7 of the exposure gives that, with #5D1A28 at (195, 50). Failing that, a flag or a caution about the exposure. Rule 5 says that a variant keeps the photo's shading and looks real, and rule 3 that it meets its target away from highlights or is flagged.
- *What it did:* the right 27% of the swatch fades to gray, with **#947C7F** at (195, 50). The whole swatch averages #5F373D. The report says `#4E1420 -> #4E1420  ΔE 0.02`, with no flag, and `--layers` shows that the gray part wasn't measured. The only caution says that the swatch has no highlights. `original` gives #724D52 there, with or without a real highlight elsewhere in the photo.

**2. A part of the swatch that's a little more orange comes out grayish, with no flag.** A bullet and its smear can differ like this.
- *Input:* the first 120 columns are #AD2430, and the rest #B43C24. A highlight of #F0D0D0 covers x and y from 40 to 49. The list is `a,#4E1420,original` and `b,#8C1F28,gloss`.
- *Right answer:* both parts in the target's color, the right one a little lighter, or else a flag (rules 3 and 5). The right part can't be the left one under a highlight, since it has less blue.
- *What it did:* at (170, 50), a is **#592A32** and b is **#983C41**, beside #4E1420 and #8C1E27 on the left. That 40% of the swatch isn't measured, so the report gives ΔE 0.00 and 0.11, with no flag or caution.

**3. Highlights lose the color of the light.**
- *Input:* all #AD2430, but for a warm highlight of #F6A376 on x and y from 40 to 49. That's the lipstick plus (0.5, 0.35, 0.15) in linear light. The list is `a,#AD2430,original` and `b,#000000,original`.
- *Right answer:* at (45, 45), about #F6A376 in a, which is the photo's own shade "as photographed", and about #BCA06C in b. Rule 5 says that highlights "stay the color of the light". If the owner meant white, then it's the rule that needs mending.
- *What it did:* a has the pink **#DD999C**, and b the plain gray **#959595**, with no caution.

**4. Two small ones.**
- If `out/contact-sheet.html` is a symbolic link to `notes.txt` beside it, a run with `--clean` removes the link, puts the sheet there and exits with 0. README.md says that no link there is removed, and a link at a picture's name does stay, with exit 3. notes.txt is unharmed.
- A list whose first line is `,,`, as a spreadsheet saves an empty row above the titles, is refused with "its first line has no column called name". NOTES.md says that blank rows are skipped, as an empty first line is.

### For the owner to decide
I tried each of these. All but the last are known gaps.
- **Should `--clean` spare files that no run wrote?** It removed my photos `out/2027-01-08.png` and `out/11-11促销.png` for good, and the full pictures of another job whose `--out` was `out/800x800`. It prints a count, but no names.
- **Should a second run into a folder wait, or be refused?** With lists of 60 and 2 shades and `--clean` at once, both runs finished without an error, and left 50, 53, 60 or 62 listings in `7x7`. So rule 12 holds only for one run at a time.
- **Should `--clean` look again before it removes?** A file that I moved onto a leftover's name during the run was removed, and a picture that I added to a size's folder then stayed.
- **Should `--clean` remove a stopped run's hidden files?** Ctrl-C or a kill on 24 megapixels left 28 of them, about 270 MB. They go when the same pictures are written again, but stay if the list has changed or with `--only-listings`.
- **Should a link in a size's folder be reported?** `7x7/09-x.png` stays, as the ticket asks, and would be uploaded as an extra listing.
- **Should a gray photo that loses its profile get a caution?** It gets none.
- **May an input in the output folder be a link to elsewhere?** With `--out .`, such a photo is refused with 2, "access is denied" and advice about package.stet. With `--out out` it works.

### What I tried, and found right
- About 7,900 random runs of small, thin, 16-bit and partly transparent photos, with ragged masks, crops and `--clean`. Read back with libpng, the pixels outside the mask, alphas, averages, listings, files left and refusals were all right.
- 650 runs on files that libpng wrote, of up to 6 megapixels, with random color types, depths, filters, interlacing and compression.
- Sixty shades of 24 megapixels, with a listing, under seven masks, including a checkerboard and noise. The worst took 16 seconds, and the largest 1.5 GB.
- Lists with a BOM, quotes, markup, long names, emoji and private-use characters, and one of 11,225 shades.
- `--clean` with many spellings of `--out`, odd names, links, a run's own picture as the photo, inputs from pipes, and a photo that's cut short.

I didn't try a disk that's full or that ignores case.

## 2027-01-08, of c89c620

This one looked where the review above didn't. The code is the same, so that one's bugs and questions still stand.

### Bugs, worst first
For 1 to 3, the photo is 200 by 100 in 8-bit RGB, and the mask is all white unless it says otherwise. Each run exits with 0, with no flag and no caution. All the photos were drawn.

**1. Where the mask is nearly white, the swatch turns gray and flat, with no flag.** A soft brush or an automatic cut-out can leave such a mask, and it looks white.
- *Input:* all #AD2430, but for a highlight of #F0D0D0 on x from 90 to 99 and y from 40 to 59. The mask is 255 on the first 100 columns, and 249 on the rest. The list is `a,#4E1420,original` and `b,#8C1F28,gloss`.
- *Right answer:* about #4E1420 and #8C1F28 all over the right half, as a mask of 250 there gives. The photo has no highlight in that half. Failing that, a flag or a caution. Rule 5 says that a variant looks real. NOTES.md lets such pixels borrow "the lighting of the solid ones nearby", but here a highlight on 1% of the swatch grays half of it.
- *What it did:* the right half averages **#66484C** in a, and **#9C5457** in b. At (110, 50), a is **#AA9C9D**, and at (190, 10), far from the highlight, it's #5A343A. The report says ΔE 0.00 and 0.21. A cut-out whose alpha is 249 there, under a white mask, turns gray too.
- *On the demo:* cap its mask at 245 from x = 600 on, and make `#4E1420,gloss`. The smear's tail becomes a gray patch with a hard edge. Cap it from x = 200 on, and the whole smear loses its gloss and most of its streaks. (400, 300) then goes from #531422 to **#64383E**, and in `#D3A088,satin` from #E4AD93 to **#BC8A76**. Both reports say ΔE 0.01 or less.

**2. A bright target is met by flattening the shading, with no flag.**
- *Input:* a softly lit swatch. Column x is #AD2430 times 0.88 + 0.24x/199 in linear light, so it runs from #A3212D to #B62633. A highlight of #F0D0D0 covers x and y from 40 to 49. The list is `a,#FF0000,original` and `b,#FFFFFF,original`.
- *Right answer:* both are flagged. NOTES.md says that "a target that could only be met by flattening the shading" is, and rule 5 that a variant keeps the photo's shading.
- *What it did:* every pixel of a outside the highlight is exactly **#FF0000**, and all of b is **#FFFFFF**. Both pass with ΔE 0.00. With light from 0.7 to 1.3, more than half of each is still flat, and they pass with ΔE 0.6. With 0.6 to 1.4, or on the demo, they're flagged.

**3. In a slightly hazy photo, the deepest shadow comes out as a gray highlight.** It's like bugs 1 and 2 of the review above, but nothing clips, and the lipstick has one color.
- *Input:* column x is #AD2430 times 0.1 + 1.4x/199, plus 0.02 in each channel, as a lens's flare adds. That's in linear light, and runs from #46292A to #D23D48. A highlight of #F0D0D0 covers x from 140 to 149 and y from 40 to 49. The list is `a,#4E1420,gloss`.
- *Right answer:* a cherry that's darkest on the left, as the photo is (rule 5). With 0.01 added, it runs from #260A0F to #651C2B.
- *What it did:* on row 80, x = 0 is the gray **#3E2F31**, x = 50 is #3A0D16, and x = 199 is #5D1927. So the photo's darkest end is now as bright as its lit end. `--layers` shows that 26% of the swatch wasn't measured, and the report says ΔE 0.01.

**4. A small one.** Give a photo its EXIF, with orientation 1, in a zTXt chunk called "Raw profile type exif". NOTES.md counts that as EXIF, and says that a variant keeps the photo's EXIF. The variants have none. An eXIf chunk is kept.

### For the owner to decide
- **Should a soft edge that was blended in sRGB bytes lose the old shade too?** Many editors flatten a cut-out that way. Half #AD2430 and half white is then #D69197, under a mask of 128. For the target #404040, that pixel comes out as the pink #BA9599, where an edge blended in linear light gives #BFBFBF. So a feathered edge keeps a fringe of the old shade, and rule 8 doesn't cover it.
- **Should a few specks of dust dim every gloss?** On 20,000 pixels with one highlight of 0.3 of white, nine white pixels took that highlight in `#4E1420,gloss` from #FCF4F5 to #B1A3A5, with no caution. Four did nothing. That's within NOTES.md's 1/4096.

### What I tried, and found right
- The demo redrawn in nude, pale pink, brown and plum, and also through a JPEG, with a camera's contrast curve, with its black raised to 20, and under a hard mask. I judged those by eye.
- 20,000 photos with a damaged header, pixels, palette, profile or EXIF, and good chunk checksums. None panicked or hung, and no stream that zlib refuses was accepted.
- The printed ΔE for every pair of 300 random colors, against a CIEDE2000 of my own, and the demo's sixty thumbnails against their full pictures.
- Saves that fail at a limit on file size or on open files, and a standard output that's full or closed. The exit is 3. A picture that was too large left the old ones whole, with no hidden file and no leftover removed.
- The same files on one, three and four cores. Sixty shades of 750x30000, 30000x750, 1x500000 and 500000x2, and their listings of 102 megapixels in 16 bits, which took longest, at 13 seconds and 2.6 GB.
- `--clean` on names in GBK, or with a backslash or a newline. An `--out` that reaches the photo through a folder that isn't there yet, odd tolerances, lists with stray quotes or wide spaces, and the sheet's links to Chinese names.

I didn't try a camera's photo, a processor without AVX-512, or a disk that's really full or that ignores case.
