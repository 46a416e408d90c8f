# Notes

## Rules that must always hold
1. In a full picture, everything outside my mask, including the packaging, and every pixel's alpha, stays byte for byte the same.
2. Colors outside my mask never bleed into the swatch. A listing's patch that crosses the mask's edge mixes both sides, which isn't bleeding.
3. Each variant's average color away from highlights meets my target within tolerance, or it is flagged.
4. Any two shades that are too similar to tell apart are both flagged on the contact sheet.
5. A variant still looks real: it keeps the photo's shading and texture, and its highlights come out white, whatever the light's color.
6. My photo, mask and list of shades are never overwritten or removed.
7. The color of a partly transparent pixel, with alpha under 250, never changes a solid pixel of any variant, an average or a flag.
8. Where my mask covers as much as the photo's alpha, none of the old shade is left.
9. Each listing pixel is within 1, in each channel, of its patch's true average in its own shade's picture. A patch of one opaque color gives exactly that color.
10. Where a patch has no masked pixel, every shade's listing is the same.
11. Asking for listings changes no full picture, average or flag.
12. After a run with `--clean` that exits with 0, each size's folder that I asked for has exactly one listing for each shade of my list.
13. `--clean` changes none of the run's own pictures, averages or flags.
14. A photo or mask that's over the limit on pixels that aren't solid, or on those that are overexposed, always gets its caution.
15. No variant meets its target by flattening the photo's shading.
16. The demo's sixty shades keep their flags and their gloss, and get no caution.

## Other rules
- "Byte for byte" means each decoded pixel, with all 16 bits if it has them, and not the compressed file. So pictures are PNG, in and out.
- Photos and targets are taken to be sRGB.
- A mask pixel's coverage is its brightest channel times its alpha, from 0 to 255 and rounded down. A 16-bit mask is read by its high bytes. Only 0 is outside, and 250 to 255 is white.
- A pixel is solid if the mask is white there and the photo's alpha is at least 250, by its high byte if it has 16 bits. Any other masked pixel counts toward no filter or average, and is recolored with the shading of the solid ones nearby. It gets their highlights and sheen only if at least half of the masked pixels around it are solid, within a thirtieth of the swatch's side, as on a thin edge or a speck.
- With no solid pixel, the run is refused before anything is written or removed. The message names the mask, and says whether it has no white or the photo is too transparent there.
- A fully transparent pixel of the photo is outside the mask. In a 16-bit photo, that takes all 16 bits of its alpha being 0.
- A solid pixel is all lipstick. In any other, the lipstick's share is the mask's coverage divided by the photo's alpha, and at most the whole. The rest is backdrop, which it keeps. A 16-bit alpha goes by its high byte here too, and if that's 0, the pixel is all lipstick.
- The average is taken in linear light, over the solid pixels where the photo has no highlight. They're the same pixels for every shade, so sheen and shimmer's flecks count.
- A target that could only be met by flattening the shading or dropping the finish, such as black in shimmer, is still written, and is flagged.
- No more than about half of a variant's measured pixels have a channel cut off at 255, and nor does a pixel in the swatch's average light. A variant that then misses its target is flagged as usual, even if less than half of it is cut off. A photo with no shading can reach any color.
- A finish scales the highlights by how bright the strong ones are, and never by more than 3 times. Highlights on less than 1/4096 of the swatch may be taken for dust.
- Shades are compared by their measured colors, and not by their targets. One color in two finishes is flagged too, and the sheet says that the finish differs.
- A variant keeps the photo's color profile, resolution and eXIf chunk, but no text chunk, even one that holds EXIF. A gray or indexed photo becomes RGB, and a gray one loses its profile, with no caution.
- A photo or a mask whose EXIF has an orientation from 2 to 8 is refused before anything is written or removed. That goes for any EXIF in the file, in either byte order, before or after the pixels, and even as a "Raw profile" in a text chunk, which is read up to 64 MB. The orientation of EXIF's own thumbnail doesn't count, and nor does EXIF that can't be read as far as the orientation.
- A bad list is named before a bad photo, and that before a bad mask. A turned file counts as bad, ahead of sizes that differ. A bad option comes before all of those. After them comes the first bad crop, then an output that would overwrite an input, and then an input that `--clean` would remove.
- A 16-bit photo stays 16-bit, but its swatch has 8 bits of precision.
- A photo that isn't in sRGB, or whose highlights are missing or under a tenth of white, is still recolored, with a caution on the sheet and on standard error. A color profile counts as sRGB only if its three primaries and their curves are sRGB's. With no profile, a gamma of 2.2 counts too.
- Each masked pixel weighs the smaller of its coverage and the photo's alpha, by its high byte if it has 16 bits. If those that aren't solid have more than a tenth of the weight, a caution says so, and how to mend the mask.
- If more than 1 in 20 of the solid pixels have a channel at 255 without being pure white, a caution says that the swatch is overexposed. A 16-bit photo goes by its high bytes.
- Every caution goes on the sheet and on standard error, and changes no flag or exit.
- The list needs exactly one column each called name, color and finish, in any case, and each row needs a cell for every column. Blank rows are skipped wherever they are, so the first row that isn't blank has the titles. Messages count the file's own lines.
- A file is named by the shade's place in the list and the first 120 bytes of its name, with dashes for ASCII spaces and punctuation.
- A run replaces its own files. Without `--clean` it leaves any others, even an earlier run's. It removes the old contact sheet first, or a link at its name, and writes the new one last. A picture gets its name only once it's whole, and pictures are made up to ten at a time, so a run that fails may leave any of them unwritten. A run that's killed leaves hidden files, which the next run of that list removes. Saves don't wait for the disk, so run it again after a power cut.
- A listing's numbers are plain digits, and leading zeros are dropped, so 0800x800 repeats 800x800. A crop's numbers have no limit but the photo's edge.
- A listing's crop is shrunk by the smallest of listing width over crop width, listing height over crop height, and 1. Each shrunk side is rounded to the nearest pixel, halves up, and is at least 1. An odd spare pixel goes on the right, or at the bottom.
- The crop is divided evenly into one patch for each shrunk pixel, which is that patch's average in linear light, with each pixel counted by its area there. Each is first laid over the background by its alpha, also in linear light. A 16-bit picture goes by its high bytes.
- A listing keeps the full picture's color profile, and no resolution or EXIF. It's saved under the same rules as a full picture, so neither it nor its size's folder may be a symbolic link, and a flagged shade gets its listings too.
- `--only-listings` leaves out just the full pictures, so `--layers` still writes its own. Since no full picture is written, an input may have the name of one, unless there's `--clean` too.
- A leftover is a regular file, so a pipe stays, as do a killed run's hidden files. If it's the same file as an input, even by a link of either kind, the run is refused before anything is written or removed.
- A file that the run wrote is never a leftover, even if the disk has it under another name, as one that ignores case keeps 01-Rose.png when 01-rose.png is saved.
- Leftovers are looked for before anything is written, and a size's folder that can't be read then exits with 3. They go once all the new pictures are saved, and before the sheet is written. The first one that can't be removed stops the run, which leaves no sheet, and so does an empty size's folder that can't be.
- `--clean` removes a size's folder that was already empty, too. Its count has commas from 1,000 up, as the summary's count of shades does.
