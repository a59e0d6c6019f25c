# Reviews

## 2027-01-07, after zoom (eac4495)

Two bugs, both in where Chinese and Japanese lines break. None was found in zoom, fitting, access or storage.

### Bugs

Both are shown with this font, `cjk`, and this template. Each campaign has a `long` wording for `terms`, and one format that's 100 high. A bar marks the end of a line.

    {"units_per_em": 1000, "widths": {}, "default_width": 1000}

    {"slots": [{"type": "small_print", "name": "terms", "font": "cjk", "min_size": 10, "max_size": 10}],
     "arrangements": [{"name": "a", "root": {"type": "slot", "name": "terms"}}]}

**1. A line breaks within a price, or within a number's unit.** NOTES.md says that a line doesn't break "within a number and its unit". Each of these fits on a line, so the right answer moves it down whole, as 月額1万5000円 does at a width of 70.

| Wording | Width | The right lines | What it gave | So the first line says |
|-|-|-|-|-|
| 只要9块9 (only 9.90 yuan) | 40 | 只要 \| 9块9 | 只要9块 \| 9 | only 9 yuan |
| 所要2時間 (takes 2 hours) | 40 | 所要 \| 2時間 | 所要2時 \| 間 | 2 o'clock |
| 只需100美元 (only US$100) | 60 | 只需 \| 100美元 | 只需100美 \| 元 | half a currency, with "yuan" below |
| 月額500ドル ($500 a month) | 60 | 月額 \| 500ドル | 月額500ド \| ル | half a currency |
| 今なら3か月 (3 months) | 50 | 今なら \| 3か月 | 今なら3か \| 月 | half a unit |

500ユーロ and 20パーセント are split too, and so is 壹佰元, which is 100 yuan in bankers' numerals. It happens in ordinary ads. Give the example's font a `default_width` of 1000, and its campaign just the headline 夜间列车卧铺只需100美元, and `square` gets 夜间列车卧铺只需100美 | 元.

**2. A line can start with a full stop.** NOTES.md says that a line doesn't break before closing punctuation. At a width of 40, 税込です．送料別 (with U+FF0E, the full-width stop) gave 税込です | ．送料別, and the same happens with ｡ (U+FF61, the half-width one). The right answer is 税込で | す．送料 | 別, which is how it's broken with 。 (U+3002).

### For the owner to decide

Most of these are gaps that README.md or NOTES.md names. Each was seen.

- **A zoom can stop far short, and the reply doesn't say so.** This is NOTES.md's open question. In the example, `rectangle` goes only from 3000 by 900 to 2968 by 900 at 150, 200 or 400. It also happens with a small focus: a 1200 by 800 picture with a central focus of 100 by 100, in a box of 1000 by 999, gets a zoom of about 160 whether 200 or 400 is asked.
- **A zoom that stops at the focus can shave it once it's drawn.** The leaderboard's 1670 by 900 is just as high as the focus, and overhangs its box of 154 by 82 by 0.99 of a pixel. That's about 11 of the focus's 900 rows. Rule 3 allows it, and 1691 by 900 would lose none of them.
- **A larger format can be refused where a smaller one fits.** In the example, 240 by 80 gets a layout and 240 by 81 doesn't. It's told to be 318 wide, which is what its own arrangement needs.
- **A photo that can't fit takes the body copy with it.** With a photo of 3000 by 1000 whose focus is 3000 by 900, the example's skyscraper drops both, and counts as fitting.
- **An accent that's typed as a separate character isn't the font's é.** With é in the font and no `default_width`, "Cafe" followed by U+0301 has every format refused.
- **A wording that no arrangement shows can have every format refused,** as `missing_letter`. NOTES.md says that only of a wording "that could be used".
- **A stray space at the start of a wording can become an empty first line.** With " Unforgettable" as the example's headline, the skyscraper's lines are "" and "Unforgettable".
- **"59 €" can break at its space,** unless that's a no-break space. The true hyphen (U+2010) and the em space (U+2003) allow no break.
- **A campaign within 14 bytes of 64 KiB may not go back as it's read.** One of 65,536 bytes with no `pictures` is read as 65,550, and sending that back gets 413.
- **Deleting an owner's account deletes everyone's work in that studio,** with no warning that others work there. They can still read it for a moment afterwards.

### What was tried and held

All of this was on the built server.

- About 700,000 random formats, each with and without a zoom, with nested rows and columns, hierarchies, extreme fonts, and pictures of 1 to 100,000 pixels a side. None got 500. A zoom left texts and refusals alone, and its crop was centered, and was the ticket's size wherever rule 3 allows that. Every suggested size got a layout, and more height never dropped more.
- Bad zooms, repeated and unknown fields, and odd text.
- A stranger, a copywriter beyond their role, a repeated request before and after losing a seat, and a name that's taken again after its account is deleted.
- Sixteen saves at once with one ETag, of which one won. A template deleted while a campaign was being saved with it, 200 times.
- A kill during eight streams of saves, which lost nothing that was acknowledged. A journal cut short, on which the server refuses to start and says why.
- The largest wordings, pictures and replies (14 MB), each in under 0.3 s. Sixty heavy requests at once didn't hold up another studio.
