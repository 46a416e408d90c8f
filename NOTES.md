# Notes

## Rules that must always hold
1. In a full picture, everything outside my mask, including the packaging, and every pixel's alpha, stays byte for byte the same. That means each decoded pixel, with all 16 bits if it has them, and not the compressed file.
2. Colors outside my mask never bleed into the swatch. A listing's patch that crosses the mask's edge mixes both sides, which isn't bleeding.
3. Each variant's average color away from highlights meets my target within tolerance, or it is flagged. The average is taken in linear light, over the solid pixels where the photo has no highlight, so sheen and shimmer's flecks count.
4. Any two shades whose measured colors are too similar to tell apart are both flagged on the contact sheet, even if their finishes differ, which the sheet then says.
5. A variant still looks real: it keeps the photo's shading and texture, and its highlights come out white, whatever the light's color.
6. No variant meets its target by flattening the shading or dropping the finish. No more than about half of its measured pixels have a channel cut off at 255, and nor does a pixel in the swatch's average light. So a bright shade may be flagged with less than half of it cut off, while a photo with no shading can reach any color.
7. My photo, mask and list of shades are never overwritten or removed. A run is refused if an output or a leftover is one of them, even by a link of either kind.
8. The color of a partly transparent pixel, with alpha under 250, never changes a solid pixel of any variant, an average or a flag.
9. Where my mask covers as much as the photo's alpha, none of the old shade is left.
10. Each listing pixel is within 1, in each channel, of its patch's true average in its own shade's picture. A patch of one opaque color gives exactly that color, and one with no masked pixel is the same in every shade.
11. After a run with `--clean` that exits with 0, each size's folder that I asked for has exactly one listing for each shade of my list.
12. Neither listings nor `--clean` change any of the run's own pictures, averages or flags.
13. A swatch always gets a caution if its pixels that aren't solid have more than a tenth of its weight, where each weighs the smaller of its coverage and its alpha. It always gets another if more than 1 in 20 of its solid pixels have a channel at 255 without being pure white.

## Other rules

### The photo and the mask
- Targets are taken to be sRGB. A color profile counts as sRGB only if its three primaries and their curves are sRGB's. With no profile, a gamma of 2.2 counts too.
- A 16-bit photo or mask is read by its high bytes. The photo stays 16-bit, but its swatch has 8 bits of precision.
- A mask pixel's coverage is its brightest channel times its alpha, from 0 to 255 and rounded down. Only 0 is outside. So is a fully transparent pixel of the photo, which in a 16-bit one takes all 16 bits of its alpha being 0.
- A masked pixel that isn't solid counts toward no filter or average, and is recolored with the shading of the solid ones nearby, without its own texture. It gets their highlights and sheen only if at least half of the masked pixels within a thirtieth of the swatch's side are solid.
- A solid pixel is all lipstick. In any other, the lipstick's share is the coverage divided by the photo's alpha, and at most the whole, which it is if the alpha's high byte is 0. The rest is backdrop, which it keeps. So an 8-bit cut-out's own alpha, saved in gray, gives the same result as a white mask.
- Light is taken for a highlight only if each of red, green and blue gains at least a quarter of it, so a tone that's more orange comes out in the shade.
- A finish only brightens the highlights that the photo has. It scales them by how bright the strong ones are, and never by more than 3 times. Highlights on less than 1/4096 of the swatch may be taken for dust.
- Highlights under a tenth of white get the same caution as none. No caution changes a flag or the exit code.

### Refusals
- The first fault is named, in this order: an option, the list, the photo, the mask, sizes that differ, no solid pixel, a crop, an output that would overwrite an input, and an input that `--clean` would remove. A refused run writes and removes nothing.
- The list needs exactly one column each called name, color and finish, in any case, and each row needs a cell for every column. Blank rows are skipped wherever they are, so the first row that isn't blank has the titles. Messages count the file's own lines.
- A photo or a mask is bad if its EXIF has an orientation from 2 to 8. That goes for any EXIF in the file, in either byte order, before or after the pixels, and even as a "Raw profile" in a text chunk, which is read up to 64 MB. The orientation of EXIF's own thumbnail doesn't count, and nor does EXIF that can't be read as far as the orientation.
- With no solid pixel, the message names the mask, and says whether it has no white or the photo is too transparent there.

### Saving
- A file is named by the shade's place in the list and the first 120 bytes of its name, with dashes for ASCII spaces and punctuation.
- A full picture keeps the photo's color profile, resolution and eXIf chunk, but no text chunk, even one that holds EXIF. A gray or indexed photo becomes RGB, and a gray one loses its profile, with no caution.
- A run replaces its own files, and without `--clean` it leaves any others. It removes the old contact sheet first, or a link at its name, and writes the new one last. Neither a picture nor a size's folder that was asked for may be a symbolic link.
- A picture or a listing gets its name only once it's whole. They're made up to ten at a time, so a run that fails may leave any of them unwritten. A run that's killed leaves hidden files, which the next run of that list removes. Saves don't wait for the disk, so run it again after a power cut.
- If the report's reader stops early, as `head` does, the run exits with 141, and the files are all there.

### Listings
- A listing's numbers are plain digits, and leading zeros are dropped, so 0800x800 repeats 800x800. A crop's numbers have no limit but the photo's edge.
- A crop is shrunk by the smallest of listing width over crop width, listing height over crop height, and 1. Each shrunk side is rounded to the nearest pixel, halves up, and is at least 1. An odd spare pixel goes on the right, or at the bottom.
- The crop is divided evenly into one patch for each shrunk pixel, which is that patch's average in linear light, with each pixel counted by its area there. Each is first laid over the background by its alpha, also in linear light.
- A listing is an 8-bit RGB PNG with the full picture's color profile, and no alpha, resolution or EXIF. Every shade gets its listings, even if it's flagged, and its card on the sheet links to them.
- `--only-listings` leaves out just the full pictures, so `--layers` still writes its own. An input may then have a full picture's name, unless there's `--clean` too, which removes an earlier run's full pictures.

### `--clean`
- A leftover is a regular file that the run doesn't write. It has a shade's name, with `.png` in lower case, directly in the output folder or a size's folder, or the name of a picture of `--layers`, directly in the output folder. Pipes, a killed run's hidden files and symbolic links stay, and no link is followed.
- A size's folder is any whose name `--listing` could give it, whether or not this run asks for that size. It goes if it ends up empty, or already was.
- A file that the run wrote is never a leftover, even if the disk has it under another name, as one that ignores case keeps 01-Rose.png when 01-rose.png is saved.
- Leftovers are looked for before anything is written, and a size's folder that can't be read then exits with 3. They go once all the new pictures are saved, and before the sheet is written. The first one that can't be removed stops the run, which leaves no sheet, and so does an empty size's folder that can't be.
- Its count has commas from 1,000 up, as the summary's count of shades does.
