# Notes

## Open questions
- **How close is close enough?** The spec gives no numbers. A variant meets its target within 1.0 CIEDE2000, and two are too similar under 2.0. Options change both.
- **Are two finishes of one color too similar?** They are flagged, since a small picture may not show the finish. The sheet says that the finish differs.
- **What does "byte for byte" cover?** Each decoded pixel, with its alpha and all 16 bits if it has them, and not the compressed file. So pictures are PNG, in and out: JPEG can't keep this promise.
- **Which color space?** Photos and targets are taken to be sRGB.

## Rules that must always hold
1. Everything outside my mask, including the packaging, stays byte for byte the same.
2. Colors outside my mask never bleed into the swatch.
3. Each variant's average color away from highlights meets my target within tolerance, or it is flagged.
4. Any two shades that are too similar to tell apart are both flagged on the contact sheet.
5. A variant still looks real: it keeps the photo's shading and texture, and its highlights stay the color of the light.
6. My photo, mask and list of shades are never overwritten.
