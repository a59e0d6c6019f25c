# Notes

## Rules that must always hold
1. Every box is at whole pixels, inside the margins, and clear of every other box.
2. Small print is never dropped, shortened or set below its minimum size, and no layout has small print that's only blanks or formatting characters.
3. A crop never cuts into my picture's focal area, and never reaches outside the picture. Scaling it to cover its box cuts off less than a pixel.
4. Text never spills out of its box, and no box or type is smaller than its slot's minimums.
5. Every size that I ask for gets a layout or a reason, and if the copy is sound, nothing is refused, dropped or shortened that could have fitted its arrangement with the hierarchy kept. A picture fits whenever its room holds a box of at least its minimums, with a crop that keeps rule 3. Parts are dropped only in the order that I gave. A refusal's reason is true, and a size that it suggests gets a layout.
6. Nobody outside my studio sees or changes its work, and only an art director changes a template.
7. What the service says it has saved stays saved.
8. In every layout, the texts on a level of the hierarchy are one size, and never larger than their share of the levels above. Rules 2 and 4 never give way to that.
9. A zoom changes nothing but crops. A zoomed crop is never closer than I asked, and never wider or higher than it would be with no zoom.

## Other rules
These are the ones that neither SPEC.md nor README.md gives.

### Limits
- A name has 1 to 64 lower-case letters, digits, hyphens and underscores. A path with any other name gets 404.
- A request's body is at most 64 KiB (413), or 320 KiB for a template, which is enough for any template that's read and sent back.
- A studio has at most 100 fonts, 200 templates, 1,000 campaigns and 100 people besides its owner, and gets 409 past that.
- A template has at most 32 slots and 16 arrangements, nested 8 deep, and at least one required slot.
- A campaign has copy for at most 32 slots (422), and at most 50 formats, of up to 20,000 pixels a side. A picture is at most 100,000 pixels a side.
- A wording has at most 5,000 characters, and is set in at most 200 lines of at most 5,000-pixel type. It can't have a soft hyphen, or a control character other than a line feed.

### Copy
- Any numeral gives a wording something to read, such as ½ or ①. A lone accent, a private-use character or an invisible one doesn't, even if Unicode calls it a letter or a symbol, as it does the Hangul filler and the braille blank.
- A saved campaign that has a wording with nothing to read still loads, and can't be saved again until that's mended. The wording is laid out like any other, unless it's small print's long one. Then `missing_copy` comes ahead of any other reason.
- All small print is required. Print that may go is a `text` slot in the drop order. A `short` wording for small print is saved, and never used.
- A campaign can be saved with copy that's missing or doesn't match its template. Every format is then refused. So it is if a letter has no width in any wording but small print's `short` one, even a wording that no format would show.
- A width is the sum of its code points' widths, with no kerning, ligatures or normalization. So an accent that's typed as a separate character needs a width of its own.

### Fitting
- If a format doesn't fit the first arrangement that suits it, no other is tried, so a larger format can be refused where a smaller one fits.
- A slot stays dropped even if a later drop would have made room for it. So an optional picture whose focal area doesn't fit takes every slot before it in the drop order with it, and the format counts as fitting.
- A slot that an arrangement leaves out is listed in `dropped`, wherever it is in the order. An optional slot with no copy is just absent.
- If every part of a row or a column has weight 0, the spare room is left at its end.
- A picture's box and crop are chosen together. The box is centered in the picture's share, and needn't fill it. The picture may be scaled up past its own resolution, and its crop is in whole pixels, so the box may give way to the crop's shape. With no zoom, it gets the first of these that meets the slot's minimum size:
  1. The largest box for a crop that has the picture's whole width or whole height. If no crop of the share's shape holds the focal area, the box is made narrower or lower, until it's less than a pixel past a shape that does.
  2. The same for a smaller crop, which is the highest that will do.
  3. The smallest box that keeps rule 3. Only this one can be a pixel or more wider than the widest crop's shape, or higher than the tallest's.

### Saving
- Layouts aren't stored. They change as soon as the campaign, its template or a font does.
- A template's fonts and a campaign's template have to exist when it's saved (422), and can't be deleted while it uses them (409).
- Without `If-Match`, the last save wins.

### People
- A studio that you don't work in gets 404, and an action beyond your role gets 403.
- An owner who gives a member a seat then sees their name.
