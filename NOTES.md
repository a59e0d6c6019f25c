# Notes

## Open questions
- **Is there small print that isn't required?** The spec speaks of "required small print". Here every `small_print` slot is required. Print that may go is a `text` slot in the drop order.
- **Which comes first, shortening or dropping?** The spec doesn't say. Short wordings are tried before anything is dropped.
- **Must a picture fill the room that it's given?** Here it needn't. If no crop of that shape holds the focal area, the picture's box is made narrower or lower, down to the slot's minimum size. Only past that does it not fit.

## Rules that must always hold
1. Every box is at whole pixels, inside the margins, and clear of every other box.
2. Small print is never dropped, shortened or set below its minimum size.
3. A crop never cuts into my picture's focal area, and never reaches outside the picture.
4. Text never spills out of its box, and no slot is smaller than its minimums.
5. Every size that I ask for gets a layout or a reason, and nothing is refused, dropped or shortened that could have fitted. Parts are dropped only in the order that I gave.
6. Nobody outside my studio sees or changes its work, and only an art director changes a template.
7. What the service says it has saved stays saved.
