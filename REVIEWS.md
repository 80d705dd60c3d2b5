# Reviews

## 2027-01-09, at 39ecce8

Tried against the built program:
- About 100 single edits to HTML and Markdown, with stamps, encodings, icons, broken markup and ignored parts.
- About 20 histories in which the names change beside edits, moves, stubs and missing pages.
- Wrong arguments, records that are cut short or reached through links, and 45 commands at once.
- 60 rounds of random markup on 300 pages with changing names, which gave no panic.
- Archives of up to 24,000 pages that link to their neighbors.

I didn't try crashes, older records, or the 55,000-page archive again.

### Bugs, worst first
The examples use these two texts, which have 45 and 47 words:

- EN: The fair is in the hall on the square and all are welcome. There will be stalls and food in the village with music too, and a bus goes from the school every hour. The fair was a great success last year with 2750 people coming.
- CY: Mae'r ffair yn y neuadd ar y sgwâr ac mae croeso i bawb. Bydd stondinau a bwyd yn y pentref gyda cherddoriaeth hefyd, ac mae bws yn mynd o'r ysgol bob awr. Roedd y ffair yn llwyddiant mawr y llynedd gyda 2750 o bobl yn dod.

**1. A copy under a Welsh apology passes for a translation.**
- Input: a site with three translated pairs, and these two pages. Survey it.

      en/fair.md                cy/ffair.md
      # The fair                # Y ffair

      ![](/f.jpg) EN            Mae'n ddrwg gennym, nid yw'r dudalen hon ar gael yn Gymraeg eto.
                                Mae'r fersiwn Saesneg isod yn y cyfamser.

                                ![](/f.jpg) EN

- Right: cy/ffair.md is listed as untranslated. It has the whole English story word for word, and says that there's no Welsh one. SPEC.md says that copies are noticed, and so does rule 6 in NOTES.md.
- Got: "Nothing needs attention.", and `pairs` has them as Matched. It's the same with a story of 85 words.

**2. A name that's given by mistake loses an edit that's outside its part.**
- Input: cy/ffair.html is `<h1>Ffair 14 Mehefin</h1><img src=/f.jpg><div id=stori>CY</div>`, and en/fair.html is `<h1>Fair 14 June</h1><img src=/f.jpg><div id=story>EN</div>`. Survey. Survey with `--ignore stori`, which lists the Welsh page as a placeholder. Change its heading's 14 to 21, and survey. Survey with `--ignore ""`.
- Right: cy/ffair.html is listed as changed. The heading was never ignored. Rule 4 keeps a change while a page is a stand-in, and NOTES.md says "If new names show that a page isn't a stand-in after all, a change that it was hiding is listed."
- Got: "Nothing needs attention." and "No changes are waiting.", with the two pages giving different days. An edit to the English page at that step is listed.

**3. Some edits to a page's words, pictures or links are never noticed.** In each case, survey a pair, make the edit to one page, and survey again. The page should be listed as changed, by rule 4 and by what NOTES.md counts as contents. Each gave "Nothing needs attention."

| Page | It has | The edit |
|-|-|-|
| Markdown | Hugo's `{{<figure src="/a.jpg" caption="Ann wins">}}`. With a space after `{{<`, a new caption is noticed. | `/b.jpg` and `Bob wins` |
| HTML | `<title>Fair</title>`, a `<main>`, and in its `<nav>` the icon `<svg><title/><path d="M0"/></svg>` | `<title>Fair is off</title>` |
| HTML | `<img srcset="/a.jpg 1x">` | `/b.jpg` |
| Markdown | The lines `> Quote` and `> <footer>Ann Jones</footer>`. A quotation's footer isn't the site's. | `Bob Evans` |
| HTML, with `--ignore promo` | `<p class=promo>Advert<p>Tickets are £5.</p></p>`. The advert's end tag is left out, and the last one is a stray. | `£8` |
| Markdown | The paragraphs `Notes start with <!-- in HTML.`, `Tickets are £5.` and `Bangor --> Bethesda` | `£8` |
| Markdown | `[Ŵyl]`, and the definition `[ŵyl]: /a.html` | `/b.html` |

**4. The first translation of a stub that a sidebar had hidden can put the original behind.**
- Input: cy/ffair.html is `<div id=sidebar>Rhifyn 41. CY</div><img src=/f.jpg><p>Cyfieithiad i ddilyn</p>`. en/fair.html has `Issue 41. EN` in its sidebar, the same picture and a story of 39 words. Survey. Change Rhifyn 41 to 42, and survey. Survey with `--ignore sidebar`, which lists the Welsh page as a placeholder. Translate the story, and survey.
- Right: the pair is in step, as it is if the issue's number never changed. README.md says "The first translation of a stub, link or copy doesn't put its original behind".
- Got: "cy/ffair.html changed, but en/fair.html hasn't", and `changes` offers the Welsh translation for putting into English. That also happens with no new issue, if the survey that first names the sidebar is the one that finds the translation.

**5. A first survey takes minutes if the pages have "previous" and "next" links.**
- Input: N pages in one folder of each tree, with unrelated file names. Page i is a `<main>` with a heading, CY or EN with the number 3000 + i in place of 2750, and links to pages i - 1 and i + 1. Only page 0 has a picture.
- Right: a few seconds, which is what README.md gives for 55,000 pages.
- Got: the right pairs, in 3.5 s for N = 2,000, 12 s for 4,000, 54 s for 8,000 and 119 s for 12,000. The next survey takes 0.4 s.

### For the owner to decide
These follow README.md or NOTES.md, or aren't ruled out by them, but could hurt. I saw each of them.

1. **A real edit is lost if the partner has a waiting change that's all in an ignored part.** A new issue number in the English sidebar is surveyed, and then the sidebar is named. The English page stays listed. If the Welsh price changes before anyone settles that, the pair is "Back in step", and the English is never put behind. Should such a change be able to absorb a real one?
2. **Any edit to just the partner clears a waiting change.** A new issue number in a sidebar that isn't named does, and naming it afterwards doesn't bring the change back. So does a survey that finds the partner cut short, as in an upload. Once it's whole again, it's listed as the page that changed, and the real change is gone.
3. **An edit to both pages hides a real one if nothing was waiting.** A new price in English, in the same survey as a new issue number on both pages, gives "Nothing needs attention.", even after the sidebar is named.
4. **A name that takes in both pages' stories gives no warning.** `--ignore story` gave "Nothing needs attention.", and a new price from that time wasn't listed after the name was dropped.
5. **An apology of more than 40 words passes for a translation.** One of 46 words, with a known phrase and a link to the English page, was paired with a story of 900 words, and nothing was listed. So was a short copy inside a Welsh template that has no `<main>`, until its sidebar was named.
6. **A stray `</div>` in a named cell stops it from being ignored.** In `<div id=page><table><tr><td class=sidebar>Issue 41</div></td>…`, a new issue puts the partner behind, though the cell has its end tag and a browser passes over the stray.
7. **Some things that readers see aren't contents.** New values weren't noticed in a picture's `data-src`, a button's `<input value>`, an `<area>`'s link, an `<object data>`, or a line `Updated: moved to June 4` inside a front matter's summary.
8. **Saving a Windows-1252 page as UTF-8 counts as an edit** if it has curly quotes or dashes, since it was read as Latin-1.

## 2027-01-09, at 3bf7b1d

This review looks where the one above didn't. The code is the same, and I didn't try that one's bugs again.

These showed no fault:
- 140 surveys that were sent SIGKILL at a random moment while naming a part, and 10 that hit a limit on file size. After another survey, the pairs and changes were those of a run that was left alone.
- Records from six older versions of the program, with waiting changes, decisions, a stub, a missing page and a move, both with and without new names.
- 1,500 random histories of 12 surveys, with edits, moves, stand-ins, decisions and names. Swapping the trees, a dry run and a repeated survey each gave the same findings, and `changes` had text for just the pages that were listed.
- File names that aren't UTF-8, odd paths for `--records`, a tree that's empty for one survey, pages of up to 100,000 lines or 20 MB, and moving 40,000 pages with 1,000 rejections.

The bugs came from links that look like a stub's, paths that are used again, and about 150 single edits to stamps, front matter, Markdown and HTML. I didn't try power cuts, unreadable files or a real archive.

### Bugs, worst first
The examples use EN and CY from above, and two stories that have nothing to do with those or with each other:

- COR: Bydd y côr yn canu yn y capel nos Sadwrn, ac mae croeso i bawb. Mae'r tocynnau ar gael yn y siop, ac mae paned wedi ei chynnwys yn y pris hefyd.
- ROOF: The roof of the hall is leaking again, and the committee is asking for help with the repairs before the winter comes. Please call at the shop if you can lend a ladder.

**1. A short page's link to another site makes a lasting pair of two unrelated pages.**
- Input: en/about.md is `# About`, and then EN twice. cy/cor.md is `# Y côr`, and then `Cawsom grant gan [y Loteri](https://lottery.example/about).` Survey. Replace that sentence with COR, so that there's no link, and survey twice.
- Right: both pages are listed as untranslated, as they are if the final pages are surveyed with no records. Rule 6 in NOTES.md says that a page with no translation is always brought to the editors.
- Got: "cy/cor.md is just a link to en/about.md", then "Back in step", and then "Nothing needs attention." `pairs` has them as Matched, so they're never offered as uncertain.
- It's the same if the English page is en/index.md, and the sentence is `Cyfieithiad i ddilyn. [English](/en/)`. If the choir's real English page is there too, with no picture or number in common, that's listed as untranslated after it has been translated.

**2. A waiting change is lost if its page is archived and a new story takes the old path.**
- Input: en/latest.md is `# June` and `![](/f.jpg) EN £5`, and cy/diweddaraf.md is `# Mehefin` and `![](/f.jpg) CY £5`. Survey. Change the English price to £8, and survey. Move the pages, unchanged, to en/june.md and cy/mehefin.md. Put a new pair of stories, sharing `/g.jpg`, at the old paths. Survey.
- Right: en/june.md is listed as changed, by rule 4. NOTES.md says "A page is followed to a new path if its contents are unchanged and not empty, no other page of its tree has them, and no pair or rejection has that path", and all of that holds.
- Got: June's pages are Matched and in step, with different prices. The new stories are listed instead, with "may not have caught up", and £8 is nowhere in `changes`. Once an editor settles those, it's "Nothing needs attention."

**3. Common stamps count as edits, and so clear a partner's waiting change.**
- Input: a pair whose Welsh page has the paragraph `Diweddarwyd y wefan ar 3 Mai 2026`. Survey. Change the English price, and survey. Change just the Welsh 3 to 4, and survey.
- Right: the English page is still listed, by rule 3. README.md says that a label has one of the listed words, such as diweddarwyd, and may be as long as "Diweddarwyd y dudalen hon ddiwethaf ar". It sets no limit on the label's other words. If one is meant, README.md should give it.
- Got: "Back in step", and then "Nothing needs attention."
- A new date also counts as an edit, in both HTML and Markdown, after `Site last updated:`, `This article was last updated on`, `Date modified:`, `Content last reviewed:`, `Dyddiad diweddaru:` and `Diweddarwyd y dudalen yma ar`. So does `Last updated: 2026-05-03 10:15:00 -0500` becoming `2026-11-04 10:15:00 -0600`, which `changes` shows as `- -0500` and `+ -0600`.

**4. Spacing and comments in Markdown count as edits.** NOTES.md says that neither is contents, and README.md that wrapping afresh is no change. Each of these put the partner behind. The first also cleared a partner's waiting change, so running a formatter over one tree can lose work.

| It has | The edit |
|-|-|
| A table whose rule is `\|---\|---\|` | The cells are padded, and the rule becomes `\|-----\|-----\|`. `changes` says "Only its layout has changed." |
| In front matter, `summary: >` and the indented lines `The fair is on` and `in the hall` | The line breaks before `on` instead. |
| In front matter, the comment `# note` | `# other note` |

**5. `changes` shows numbers that aren't on the page.**
- Input: front matter with `summary: >` and the indented line `Open 9-5 on Monday, from 9:30`. Survey, change 9-5 to 9-4, and survey.
- Right: the line as it's written. NOTES.md lets a setting's key lose its `-`, but this is the summary's text.
- Got: `- detail: open 95 on monday, from 9: 30` and `+ detail: open 94 on monday, from 9: 30`.

**6. More edits to Markdown are never noticed.** Each should be listed by rule 4, and gave "Nothing needs attention."

| It has | The edit |
|-|-|
| The line `Concert`, with `[Time]: 7:30` straight under it. A definition can't break into a paragraph, so readers see this. | `8:30` |
| `[x][1]`, and the definitions `[1]: /a.html` and, later, `[1]: /c.html`. The first is the one that readers get. | `/b.html` for `/a.html` |
| A list of `1. Apologies` and `2. Hall`, and under a later heading a list of just `2. Hall`, which doesn't count up from 1 | `3. Hall` in the later list |
| In front matter, `summary: Who won? Ann did, see results.png` | `Bob` |

**7. The originals are called the copies if the Welsh tree has no Welsh yet.**
- Input: fair.md has EN and roof.md has ROOF, in both trees, as when a Welsh tree is begun by copying. en/cor.md has COR.
- Right: the pages in cy/ are the copies, or else both are listed as having the same text, as they are without en/cor.md. NOTES.md says "The copy is the page that's in the wrong language for its tree."
- Got: "en/fair.md is a copy of cy/fair.md" and "en/roof.md is a copy of cy/roof.md". Neither page in cy/ is listed as untranslated.

### For the owner to decide
These follow README.md or NOTES.md, or aren't ruled out by them, but could hurt. I saw each of them.

1. **Moving a pair into a deeper folder loses its waiting change if both pages have relative links.** With £8 waiting, both pages moved into 2026/, and `../map.pdf` became `../../map.pdf` on each. That gave "Nothing needs attention.", since two pages that have each lost a partner start in step. Rearranging a whole site could drop every waiting change with no line in the report.
2. **One stock photo, or one file name, makes a sure pair of unrelated stories.** COR and ROOF, each under a heading and with `/hall.jpg`, gave "Nothing needs attention." So did two such stories with no picture, each named 1.md, in corresponding folders. Should a single clue only make an uncertain pair?
3. **A real page with a phrase such as "only available in" hides its pair's changes.** "Tickets are only available in the shop, for £5." was listed as a placeholder. A new price on its Welsh partner wasn't listed, and `changes` said that none was waiting.
4. **An event's new date is missed if it has a stamp's shape.** `Revised: 14 June 2026 at 7pm` became `Revised: 21 June 2026 at 8pm` unnoticed. So did a top-level `Date: 14 June` in front matter, when it became 21 June.
5. **More things that readers see aren't contents.** New values weren't noticed in an `<h1>` in a `<header>` above the `<main>`, a `<footer>` in a post's `<div>`, a `<frame src>`, a `<video poster>`, a `<meta name=description>`, or a picture at `/show.php?file=a.jpg`.
6. **A first survey takes longer if pages are full of names.** With 150 names and 30 numbers on each page, 55,000 pages took 59 s, where README.md's archive takes a few.
