# Reviews

## 2027-01-07, a second look (7c9622b)

Four new bugs. Each refuses a format that could have fitted, against rule 5. None was found in access or storage. The code hasn't changed since the review below, so its two bugs are still open.

### Bugs

**1. A logo is refused in a room that's as wide as its `min_width`.** In the example's template, change the logo's `min_width` to 140, which is the width inside the skyscraper's margins.

- The right answer is a layout with the 600 by 200 logo whole, in a box of 140 by 46. That loses two thirds of a pixel, which rule 3 allows. README.md promises a box "within a pixel of a shape that the focal area allows", and 140 by 46⅔ is such a shape. The height is there: with a `min_width` of 138, it gets 138 by 46 and nothing is dropped.
- The skyscraper is refused as `focal_area_does_not_fit`, for `logo`. With `logo` added to the end of `drop_order`, it loses its body, photo and logo, and counts as fitting.

With that logo as a template's only slot, in a format 600 high whose width is the slot's `min_width`, 200 of the 300 widths from 61 to 360 are refused. A 1000 by 35 wordmark with a `min_width` of 300 is refused at 300 and 313 wide, though 300 by 10 loses half a pixel. Yet a 3000 by 2000 picture with a `min_width` of 160 does get 160 by 107, which also loses half a pixel.

Bugs 2 to 4 use the font `cjk` and the template of the review below. A bar marks the end of a line.

**2. A Chinese or Japanese list of prices or product names can't break at its commas.** NOTES.md lets a line break next to a Chinese or Japanese character, and it does after these commas elsewhere: 100元，两百元，三百元，五百元 gets two lines at a width of 100.

| Wording | Format | The right lines | What it gave |
|-|-|-|-|
| 100元，200元，300元，500元 | 100 by 100 | 100元，200元， \| 300元，500元 | `slot_does_not_fit` |
| 500円、1000円、3000円 | 70 by 100 | 500円、 \| 1000円、 \| 3000円 | `slot_does_not_fit` |

Give the example's font a `default_width` of 1000, and its campaign just the headline 车票100元，200元，300元，500元 or iPhone、iPad、MacBook対応. Both `skyscraper` and `square` are refused.

**3. A line can't break at the space before ’90s, or before a German or Swedish opening quote.** NOTES.md lets a line break after a space, except before closing punctuation, and these close nothing. With a straight apostrophe, or with „Sommer“, the first two get the right lines.

| Wording | Format | The right lines | What it gave |
|-|-|-|-|
| Back to the ’90s | 40 by 100 | Back \| to \| the \| ’90s | `slot_does_not_fit` |
| Jetzt »Sommer« buchen | 80 by 100 | Jetzt \| »Sommer« \| buchen | `slot_does_not_fit` |
| Köp ”Sommar” nu | 80 by 100 | Köp \| ”Sommar” \| nu | `slot_does_not_fit` |
| Only .99 | 40 by 100 | Only \| .99 | `slot_does_not_fit` |

With that `default_width`, the example's skyscraper is refused for the headline "Unforgettable ’90s nights".

**4. The Japanese space (U+3000) takes room where a line breaks at it.** The wording is 送料無料, U+3000, 即日発送. At 40 by 24 the right answer is 送料無料 | 即日発送, as it is with an ASCII space, since README.md leaves out the blanks at a line's end. It gave `slot_does_not_fit`. At 40 by 100 it takes three lines, and the second starts with the space.

**More inputs for the two bugs below.** A price is parted from its unit in 月額500円/ | 月 (500 yen a month, at a width of 70) and "up to 100km/ | h" (at 120). 全场8点5折 (15% off) becomes 全场8点 | 5折 at 40, and 5折 alone is 50% off. The Hindi full stop starts a line in "शर्तें लागू | ।" at 110.

### For the owner to decide

Each was seen, and isn't in the list below.

- **Small print can be invisible.** A blank wording gets 400, but a lone zero-width space, word joiner or U+FEFF is saved. With a zero-width space as the example's `terms`, and a `default_width`, all eight formats fit and none shows any small print.
- **Renaming a slot breaks the campaigns that use it, with no warning.** With the example's `body` renamed, the template's save gets 200, and every format is then refused as `no_such_slot`.
- **Weights share out the whole length, and not what's spare.** README.md's "the room that it needs, and beyond that a share" can be read either way. Pictures that need 100 and 10, with equal weights in a row of 310, get 155 each, and not 200 and 110.
- **A French opening quote can be left at the end of a line,** as in "Les « | Soldes »", unless a no-break space follows it. "10 000 km" can likewise break within its number.
- **Thai's zero-width spaces shrink the type,** unless the font lists them with a width of 0. Three of them took the leaderboard's headline from 30 pixels to 27.
- **Text with Windows line ends gets 400,** since a carriage return is a control character.

### What was tried and held

All of this was on the built server.

- About 200,000 formats of up to 330 by 300, with English text in nested rows and columns, against a new model. It agreed on what's refused, dropped and shortened, on `height_needed`, and on every line and type size, with and without hierarchies.
- Odd JSON: repeated and escaped keys, half a surrogate pair, exponents, aspects with three decimals, and rows nested 9,000 deep.
- Weak, listed and malformed ETags, and `If-None-Match`. ETags, an empty hierarchy and a two-decimal aspect were the same after a kill.
- An idempotency key that's reused for another path, studio or caller, or after a kill or a demotion. A demotion while a save's body was still arriving, and a token after logging out and a restart.
- Eight callers racing past each quota. A full studio saved four times over, killed and reopened through a link, lost nothing. Killed just after its owner left, it was deleted on restart. A second server on the same data is refused.
- Very thin and much enlarged pictures, 32 to a template in 50 zoomed formats, each campaign in under 0.1 s.

## 2027-01-07, after zoom (eac4495)

Two bugs, both in where Chinese and Japanese lines break. None was found in zoom, fitting, access or storage.

### Bugs

Both are shown with this font, `cjk`, and this template. Each campaign has a `long` wording for `terms`, and one format that's 100 high. A bar marks the end of a line.

    {"units_per_em": 1000, "widths": {}, "default_width": 1000}

    {"slots": [{"type": "small_print", "name": "terms", "font": "cjk", "min_size": 10, "max_size": 10}],
     "arrangements": [{"name": "a", "root": {"type": "slot", "name": "terms"}}]}

**1. A line breaks within a price, or within a number's unit.** NOTES.md says that a line doesn't break "within a number and its unit". Each of these fits on a line, so the right answer moves it down whole, as 月額1万5000円 does at a width of 70.

| Wording | Width | The right lines | What it gave | So the first line says |
|-|-|-|-|-|
| 只要9块9 (only 9.90 yuan) | 40 | 只要 \| 9块9 | 只要9块 \| 9 | only 9 yuan |
| 所要2時間 (takes 2 hours) | 40 | 所要 \| 2時間 | 所要2時 \| 間 | 2 o'clock |
| 只需100美元 (only US$100) | 60 | 只需 \| 100美元 | 只需100美 \| 元 | half a currency, with "yuan" below |
| 月額500ドル ($500 a month) | 60 | 月額 \| 500ドル | 月額500ド \| ル | half a currency |
| 今なら3か月 (3 months) | 50 | 今なら \| 3か月 | 今なら3か \| 月 | half a unit |

500ユーロ and 20パーセント are split too, and so is 壹佰元, which is 100 yuan in bankers' numerals. It happens in ordinary ads. Give the example's font a `default_width` of 1000, and its campaign just the headline 夜间列车卧铺只需100美元, and `square` gets 夜间列车卧铺只需100美 | 元.

**2. A line can start with a full stop.** NOTES.md says that a line doesn't break before closing punctuation. At a width of 40, 税込です．送料別 (with U+FF0E, the full-width stop) gave 税込です | ．送料別, and the same happens with ｡ (U+FF61, the half-width one). The right answer is 税込で | す．送料 | 別, which is how it's broken with 。 (U+3002).

### For the owner to decide

Most of these are gaps that README.md or NOTES.md names. Each was seen.

- **A zoom can stop far short, and the reply doesn't say so.** This is NOTES.md's open question. In the example, `rectangle` goes only from 3000 by 900 to 2968 by 900 at 150, 200 or 400. It also happens with a small focus: a 1200 by 800 picture with a central focus of 100 by 100, in a box of 1000 by 999, gets a zoom of about 160 whether 200 or 400 is asked.
- **A zoom that stops at the focus can shave it once it's drawn.** The leaderboard's 1670 by 900 is just as high as the focus, and overhangs its box of 154 by 82 by 0.99 of a pixel. That's about 11 of the focus's 900 rows. Rule 3 allows it, and 1691 by 900 would lose none of them.
- **A larger format can be refused where a smaller one fits.** In the example, 240 by 80 gets a layout and 240 by 81 doesn't. It's told to be 318 wide, which is what its own arrangement needs.
- **A photo that can't fit takes the body copy with it.** With a photo of 3000 by 1000 whose focus is 3000 by 900, the example's skyscraper drops both, and counts as fitting.
- **An accent that's typed as a separate character isn't the font's é.** With é in the font and no `default_width`, "Cafe" followed by U+0301 has every format refused.
- **A wording that no arrangement shows can have every format refused,** as `missing_letter`. NOTES.md says that only of a wording "that could be used".
- **A stray space at the start of a wording can become an empty first line.** With " Unforgettable" as the example's headline, the skyscraper's lines are "" and "Unforgettable".
- **"59 €" can break at its space,** unless that's a no-break space. The true hyphen (U+2010) and the em space (U+2003) allow no break.
- **A campaign within 14 bytes of 64 KiB may not go back as it's read.** One of 65,536 bytes with no `pictures` is read as 65,550, and sending that back gets 413.
- **Deleting an owner's account deletes everyone's work in that studio,** with no warning that others work there. They can still read it for a moment afterwards.

### What was tried and held

All of this was on the built server.

- About 700,000 random formats, each with and without a zoom, with nested rows and columns, hierarchies, extreme fonts, and pictures of 1 to 100,000 pixels a side. None got 500. A zoom left texts and refusals alone, and its crop was centered, and was the ticket's size wherever rule 3 allows that. Every suggested size got a layout, and more height never dropped more.
- Bad zooms, repeated and unknown fields, and odd text.
- A stranger, a copywriter beyond their role, a repeated request before and after losing a seat, and a name that's taken again after its account is deleted.
- Sixteen saves at once with one ETag, of which one won. A template deleted while a campaign was being saved with it, 200 times.
- A kill during eight streams of saves, which lost nothing that was acknowledged. A journal cut short, on which the server refuses to start and says why.
- The largest wordings, pictures and replies (14 MB), each in under 0.3 s. Sixty heavy requests at once didn't hold up another studio.
