# Notes

## Rules that must always hold
1. Every box is at whole pixels, inside the margins, and clear of every other box.
2. Small print is never dropped, shortened or set below its minimum size, even to keep a hierarchy. No layout has small print that's only blanks or formatting characters.
3. A crop never cuts into my picture's focal area, and never reaches outside the picture. Scaling it to cover its box cuts off less than a pixel.
4. Text never spills out of its box, and no slot is smaller than its minimums. Keeping a hierarchy never sets a text below its minimum size.
5. Every size that I ask for gets a layout or a reason, and if the copy is sound, nothing is refused, dropped or shortened that could have fitted its arrangement with the hierarchy kept. A picture fits whenever its room holds a box of at least its minimums, with a crop that keeps rule 3. Parts are dropped only in the order that I gave. A refusal's reason is true, and a size that it suggests gets a layout.
6. Nobody outside my studio sees or changes its work, and only an art director changes a template.
7. What the service says it has saved stays saved.
8. In every layout, the texts on a level of the hierarchy are one size, and never larger than their share of the levels above.
9. A zoom changes nothing but crops. A zoomed crop is never closer than I asked, and never wider or higher than it would be with no zoom.

## Other rules
- A name has 1 to 64 lower-case letters, digits, hyphens and underscores.
- A request's body is at most 64 KiB, or 320 KiB for a template, which is enough for any that's read and sent back. A studio has at most 100 fonts, 200 templates, 1,000 campaigns and 100 people besides its owner, and gets 409 past that.
- A template has at most 32 slots and 16 arrangements, nested 8 deep, and at least one required slot. A campaign has copy for at most 32 slots (422), and at most 50 formats, of up to 20,000 pixels a side. A picture is at most 100,000 pixels a side.
- A wording has at most 5,000 characters, and is set in at most 200 lines of at most 5,000-pixel type. It can't have a soft hyphen, or a control character other than a line feed.
- A character that's invisible doesn't give a wording something to read, even if Unicode calls it a letter or a symbol, as it does the Hangul filler and the braille blank. Nor does a lone accent or a private-use character. Any numeral does, such as ½ or ①.
- A campaign that's already saved may have a wording with nothing to read, and can't be saved again until that's mended. If it's small print's long wording, `missing_copy` comes ahead of any other reason. Any other such wording is laid out as it is.
- A width is the sum of its code points' widths, with no kerning, ligatures or normalization. So an accent that's typed as a separate character needs a width of its own.
- All small print is required. Print that may go is a `text` slot in the drop order. A `short` wording for small print is saved, and never used.
- Shortening comes before dropping.
- Dropping goes strictly from the front of the order. A slot stays dropped even if a later drop would have made room for it.
- A slot that an arrangement leaves out is listed in `dropped`, wherever it is in the order. An optional slot with no copy is just absent.
- An optional picture whose focal area doesn't fit is dropped, along with every slot before it in the drop order, and the format counts as fitting.
- If a format doesn't fit the first arrangement that suits it, no other is tried, so a larger format can be refused where a smaller one fits.
- Every hierarchy in a template has to be possible with all the slots that it names shown (400). That includes slots that its arrangement leaves out, and a template's hierarchy that every arrangement replaces.
- If every part of a row or a column has weight 0, the spare room is left at its end.
- A picture needn't fill its share. If no crop of that shape holds the focal area, its box is made narrower or lower, down to the slot's minimum size. Rounding to whole pixels may cost it less than one of the format's pixels. A box is only a pixel or more wider than the widest crop's shape, or higher than the tallest's, if nothing else meets the slot's minimum size, and it's then the smallest box that does.
- A picture's box that's smaller than its share is centered there. A picture may be scaled up past its own resolution, and its box then gives way to the shape of a crop in whole pixels. With no zoom, a crop has its picture's whole width or whole height, unless only a smaller one lets the box keep the slot's minimum size without being that wide or high. It's then the highest that does.
- Where the crop that a zoom asks for would break rule 3, its sides grow by the least that keeps the rule, and the reply doesn't say so. Each picture goes as close as it can, whatever the others in its format do.
- A `zoom` of null gets 400. A format that was saved with no `zoom` is read back with none, so its campaign keeps its ETag.
- A campaign can be saved with copy that's missing or doesn't match its template. Every format is then refused, and so it is if any wording that could be used has a letter with no width.
- Layouts aren't stored. They change as soon as the campaign, its template or a font does.
- A template's fonts and a campaign's template have to exist when it's saved (422), and can't be deleted while it uses them (409).
- Without `If-Match`, the last save wins.
- Anyone can sign up, and nothing limits how often layouts are asked for, so the service is meant for a trusted network.
- A seat needs no accepting. An owner who knows a member's id can add them, and then sees their name.
- A studio that you don't work in gets 404, and an action beyond your role gets 403.
