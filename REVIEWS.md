# Reviews

## 2027-01-09, at 39ecce8

Tried against the built program:
- About 100 single edits to HTML and Markdown, with stamps, encodings, icons, broken markup and ignored parts.
- About 20 histories in which the names change beside edits, moves, stubs and missing pages.
- Wrong arguments, records that are cut short or reached through links, and 45 commands at once.
- 60 rounds of random markup on 300 pages with changing names, which gave no panic.
- Archives of up to 24,000 pages that link to their neighbors.

I didn't try crashes, older records, or the 55,000-page archive again.

### Bugs, worst first
The examples use these two texts, which have 45 and 47 words:

- EN: The fair is in the hall on the square and all are welcome. There will be stalls and food in the village with music too, and a bus goes from the school every hour. The fair was a great success last year with 2750 people coming.
- CY: Mae'r ffair yn y neuadd ar y sgwâr ac mae croeso i bawb. Bydd stondinau a bwyd yn y pentref gyda cherddoriaeth hefyd, ac mae bws yn mynd o'r ysgol bob awr. Roedd y ffair yn llwyddiant mawr y llynedd gyda 2750 o bobl yn dod.

**1. A copy under a Welsh apology passes for a translation.**
- Input: a site with three translated pairs, and these two pages. Survey it.

      en/fair.md                cy/ffair.md
      # The fair                # Y ffair

      ![](/f.jpg) EN            Mae'n ddrwg gennym, nid yw'r dudalen hon ar gael yn Gymraeg eto.
                                Mae'r fersiwn Saesneg isod yn y cyfamser.

                                ![](/f.jpg) EN

- Right: cy/ffair.md is listed as untranslated. It has the whole English story word for word, and says that there's no Welsh one. SPEC.md says that copies are noticed, and so does rule 6 in NOTES.md.
- Got: "Nothing needs attention.", and `pairs` has them as Matched. It's the same with a story of 85 words.

**2. A name that's given by mistake loses an edit that's outside its part.**
- Input: cy/ffair.html is `<h1>Ffair 14 Mehefin</h1><img src=/f.jpg><div id=stori>CY</div>`, and en/fair.html is `<h1>Fair 14 June</h1><img src=/f.jpg><div id=story>EN</div>`. Survey. Survey with `--ignore stori`, which lists the Welsh page as a placeholder. Change its heading's 14 to 21, and survey. Survey with `--ignore ""`.
- Right: cy/ffair.html is listed as changed. The heading was never ignored. Rule 4 keeps a change while a page is a stand-in, and NOTES.md says "If new names show that a page isn't a stand-in after all, a change that it was hiding is listed."
- Got: "Nothing needs attention." and "No changes are waiting.", with the two pages giving different days. An edit to the English page at that step is listed.

**3. Some edits to a page's words, pictures or links are never noticed.** In each case, survey a pair, make the edit to one page, and survey again. The page should be listed as changed, by rule 4 and by what NOTES.md counts as contents. Each gave "Nothing needs attention."

| Page | It has | The edit |
|-|-|-|
| Markdown | Hugo's `{{<figure src="/a.jpg" caption="Ann wins">}}`. With a space after `{{<`, a new caption is noticed. | `/b.jpg` and `Bob wins` |
| HTML | `<title>Fair</title>`, a `<main>`, and in its `<nav>` the icon `<svg><title/><path d="M0"/></svg>` | `<title>Fair is off</title>` |
| HTML | `<img srcset="/a.jpg 1x">` | `/b.jpg` |
| Markdown | The lines `> Quote` and `> <footer>Ann Jones</footer>`. A quotation's footer isn't the site's. | `Bob Evans` |
| HTML, with `--ignore promo` | `<p class=promo>Advert<p>Tickets are £5.</p></p>`. The advert's end tag is left out, and the last one is a stray. | `£8` |
| Markdown | The paragraphs `Notes start with <!-- in HTML.`, `Tickets are £5.` and `Bangor --> Bethesda` | `£8` |
| Markdown | `[Ŵyl]`, and the definition `[ŵyl]: /a.html` | `/b.html` |

**4. The first translation of a stub that a sidebar had hidden can put the original behind.**
- Input: cy/ffair.html is `<div id=sidebar>Rhifyn 41. CY</div><img src=/f.jpg><p>Cyfieithiad i ddilyn</p>`. en/fair.html has `Issue 41. EN` in its sidebar, the same picture and a story of 39 words. Survey. Change Rhifyn 41 to 42, and survey. Survey with `--ignore sidebar`, which lists the Welsh page as a placeholder. Translate the story, and survey.
- Right: the pair is in step, as it is if the issue's number never changed. README.md says "The first translation of a stub, link or copy doesn't put its original behind".
- Got: "cy/ffair.html changed, but en/fair.html hasn't", and `changes` offers the Welsh translation for putting into English. That also happens with no new issue, if the survey that first names the sidebar is the one that finds the translation.

**5. A first survey takes minutes if the pages have "previous" and "next" links.**
- Input: N pages in one folder of each tree, with unrelated file names. Page i is a `<main>` with a heading, CY or EN with the number 3000 + i in place of 2750, and links to pages i - 1 and i + 1. Only page 0 has a picture.
- Right: a few seconds, which is what README.md gives for 55,000 pages.
- Got: the right pairs, in 3.5 s for N = 2,000, 12 s for 4,000, 54 s for 8,000 and 119 s for 12,000. The next survey takes 0.4 s.

### For the owner to decide
These follow README.md or NOTES.md, or aren't ruled out by them, but could hurt. I saw each of them.

1. **A real edit is lost if the partner has a waiting change that's all in an ignored part.** A new issue number in the English sidebar is surveyed, and then the sidebar is named. The English page stays listed. If the Welsh price changes before anyone settles that, the pair is "Back in step", and the English is never put behind. Should such a change be able to absorb a real one?
2. **Any edit to just the partner clears a waiting change.** A new issue number in a sidebar that isn't named does, and naming it afterwards doesn't bring the change back. So does a survey that finds the partner cut short, as in an upload. Once it's whole again, it's listed as the page that changed, and the real change is gone.
3. **An edit to both pages hides a real one if nothing was waiting.** A new price in English, in the same survey as a new issue number on both pages, gives "Nothing needs attention.", even after the sidebar is named.
4. **A name that takes in both pages' stories gives no warning.** `--ignore story` gave "Nothing needs attention.", and a new price from that time wasn't listed after the name was dropped.
5. **An apology of more than 40 words passes for a translation.** One of 46 words, with a known phrase and a link to the English page, was paired with a story of 900 words, and nothing was listed. So was a short copy inside a Welsh template that has no `<main>`, until its sidebar was named.
6. **A stray `</div>` in a named cell stops it from being ignored.** In `<div id=page><table><tr><td class=sidebar>Issue 41</div></td>…`, a new issue puts the partner behind, though the cell has its end tag and a browser passes over the stray.
7. **Some things that readers see aren't contents.** New values weren't noticed in a picture's `data-src`, a button's `<input value>`, an `<area>`'s link, an `<object data>`, or a line `Updated: moved to June 4` inside a front matter's summary.
8. **Saving a Windows-1252 page as UTF-8 counts as an edit** if it has curly quotes or dashes, since it was read as Latin-1.
