# twinpages

twinpages is for the editors of a website that has a Welsh version and an English one, each in a folder of its own. It works out which page is the translation of which, even if their folders and file names are translated too. It then tells you which pages have no translation, which pairs it isn't sure of, and where one page has changed and the other hasn't. It can also show a translator just what changed.

It reads HTML and Markdown, and it never changes your pages. Each of the two folders is called a *tree*, and a run that reads them both is a *survey*.

## Getting started
Build it in this folder, and put it on your PATH:

    stet build
    mkdir -p tmp/bin && cp tmp/main tmp/bin/twinpages
    export PATH="$PWD/tmp/bin:$PATH"

### An example
In an empty folder, make a small site and survey it:

    mkdir -p cy/newyddion en/news
    printf '# Y ffair\n\n![](/ffair.jpg) Daeth 250 o bobl.\n' > cy/newyddion/ffair.md
    printf '# The fair\n\n![](/ffair.jpg) There were 250 people.\n' > en/news/fair.md
    printf '# Y bws\n\nDim bws yfory.\n' > cy/newyddion/bws.md
    printf '# The bus\n\nNo bus tomorrow.\n' > en/news/bus.md
    printf '# The hall\n\nIt is open again.\n' > en/hall.md
    printf '[English](/en/hall)\n' > cy/neuadd.md
    twinpages survey cy en

That prints:

    Surveyed cy/ (3 pages) and en/ (3 pages).

    Untranslated pages (1)
      cy/neuadd.md is just a link to en/hall.md

    Uncertain pairs (1)
      cy/newyddion/bws.md and en/news/bus.md

The two pages about the fair share a picture and a number, so they were paired and need no attention. The two about the bus are only a guess. Confirm that they're a pair, add a sentence to the Welsh page about the fair, and survey again:

    twinpages confirm cy/newyddion/bws.md en/news/bus.md
    echo 'Diolch i bawb.' >> cy/newyddion/ffair.md
    twinpages survey cy en

That prints:

    Confirmed.
    Surveyed cy/ (3 pages) and en/ (3 pages).

    Untranslated pages (1)
      cy/neuadd.md is just a link to en/hall.md

    Changed on one side only (1)
      cy/newyddion/ffair.md changed, but en/news/fair.md hasn't

A translator can now ask what changed:

    twinpages changes

That prints:

    Changes to cy/newyddion/ffair.md, for en/news/fair.md
      Under "Y ffair":
      - Daeth 250 o bobl.
      + Daeth 250 o bobl. Diolch i bawb.

Every survey lists that change until the English page is edited too. If it needs no translating, settle it instead:

    twinpages settle cy/newyddion/ffair.md en/news/fair.md

That prints:

    Settled.

## Commands
Name pages as the report does, in either order.

| Command | What it does |
|-|-|
| `survey TREE TREE` | It reports what needs attention. With `--dry-run`, it remembers nothing. `--ignore NAMES` leaves out parts of the site's template. |
| `changes [PAGE]` | It shows each waiting change, or just the one in PAGE's pair. It doesn't read the trees, and saves nothing. |
| `pairs` | It lists the pairs, and the folder names that it has learned. |
| `confirm PAGE PAGE` | It keeps the pages as a pair, whatever the evidence. |
| `reject PAGE PAGE` | It keeps the pages apart. This also undoes a confirmation. |
| `settle PAGE PAGE` | It notes that the pair needs no translating as it was last surveyed. Use it after a spelling fix, or for a page that's a copy or is short on purpose. |

The exit code is 0 whatever a survey finds, 1 if a command is refused, 2 for a wrong argument or a file that can't be read or saved, and 3 if output was lost.

What twinpages remembers is called its *records*. They're in .twinpages/, or in the folder that `--records` names. **The records hold your pages' words, including ones that have been withdrawn.** So guard them as you would the trees, and don't publish them.

## What's proved, and what's only tested
twinpages is written in Stet, whose compiler can prove that a rule holds for every input. These rules are proved:
- No page has two partners.
- A pair that you confirm stays until you reject it, and pages that you reject stay apart until you confirm them. A decision may follow its pages to new paths.
- Whatever a command saves is loaded again as it was, and a dry run saves nothing.
- A page with no partner is listed as untranslated. So is a very short page with a far longer partner, unless you have settled that pair.
- If a survey sees that just one page of a sure pair differs from when they were last a translation in step, it lists that page as changed. This is proved if both pages are still in place, are real translations and haven't been wrapped afresh, and if more than a stub's vague link paired them.
- Each page that a survey lists as changed is among those that `changes` picks.

The rest is only tested, and that includes:
- Reading a page. No proof says that an edit is noticed, or that a new date is passed over.
- Carrying pages over to new `--ignore` names, or from an earlier release's records, without taking them for changed.
- Choosing which pages to pair, noticing that a page has moved, and spotting most copies and placeholders.
- The wording of the report, and the differences that `changes` prints.
- Losing nothing in a crash or a power cut, or when two commands run at once.

[The proofs in full](#the-proofs-in-full) gives each rule's exact conditions. To run the proofs and the tests, use `stet prove --thorough` and `stet test --thorough --scripts`.

# Reference
You don't need the rest of this page to get started. Look here when a report surprises you. It gives each rule, with its known limits.

- Following changes: [Waiting changes](#waiting-changes), [Moving and archiving](#moving-and-archiving), [What changed](#what-changed)
- Reading pages: [What counts as an edit](#what-counts-as-an-edit), [Stamps](#stamps), [Formatting Markdown](#formatting-markdown), [Ignoring parts of the template](#ignoring-parts-of-the-template)
- Finding translations: [Stubs](#stubs), [Copies](#copies), [How pages are paired](#how-pages-are-paired)
- The records: [The text that's kept](#the-text-thats-kept), [Upgrading](#upgrading)
- [The proofs in full](#the-proofs-in-full)

A page is *ahead*, and its partner is *behind*, if it has changed and its partner hasn't caught up. A pair is *in step* if neither is ahead, which doesn't mean that they say the same. A *stand-in* is a link, copy or placeholder, and a pair with none is a *translation*. A pair is *sure* if you confirmed it, or a survey matched it on good evidence.

## Waiting changes
A change stays under "Changed on one side only" until it's undone or settled, or a survey finds that just the partner has changed. If one survey finds that both pages have changed, as after an edit to every page's sidebar, its line becomes:

    en/fair.html changed earlier, and cy/ffair.html may not have caught up

If the partner did catch up in that edit, `settle` the pair.

A page keeps its waiting change when it gets a new partner, from an editor or a survey, if that partner has been there, unchanged, since the survey before the change was first found. So correcting a wrong pair doesn't lose it, and a fresh translation isn't put behind.

The limits:
- Nothing checks what an edit says, so any edit to just the partner clears a waiting change. A new issue number in its sidebar does, and naming the sidebar afterwards doesn't bring the change back. So does a page that's surveyed when it's only half uploaded, unless it's short enough to be a stub.
- If nothing was waiting, an edit to both pages leaves them in step. So a new price on one page is missed if the same survey finds a new issue number on both.
- Moving and editing both pages at once drops their waiting change. That happens if they go into a deeper folder, and their relative links are mended.

## Moving and archiving
A page that's moved unchanged keeps its partner, its waiting change and editors' decisions. If one survey finds both pages of a pair unchanged at new paths, the pair has moved, even if its old paths hold other text. So you can move latest.md to june.md in both trees, and put July's story in its place. The pages at the old paths are new.

The limits:
- A page is only followed if it isn't empty, and no other page of its tree has its contents or had them at the last survey.
- Its new path can't be one that the last survey found, or that a pair or a rejection has, unless a pair has just moved on from it.
- If just one page turns up elsewhere, and its old path is in use, it may be a backup. The pair stays where it was. So archive both pages between the same two surveys.
- Mending a page's links as it moves is an edit.
- An uncertain pair is worked out afresh, wherever it is. Confirm it first.
- A rejection stays at its old paths if new pages take them before a survey has seen the move. It then keeps the new pages apart, and the moved ones may be paired again. The exception is a page that's archived along with its own partner, whose rejections go with it.

## What changed
`changes` covers each pair with a waiting change, in the report's order, as the last survey and any decisions since left it. Pairs with a stand-in or a missing page are left out. PAGE is named as in the report, and may be either page of its pair. It's refused if the last survey didn't find it.

    Changes to en/fair.md, for cy/ffair.md
      Under "Tickets":
      - Tickets are £5.
      + Tickets are £8.
      Elsewhere:
      + picture: /band.jpg

A page is compared with the version that its change started from, so several edits add up, and one that was undone drops out. If its partner may not have caught up, "Changes to cy/ffair.md meanwhile" follows, with that page's differences since the pair was last in step.

- Each line is a heading (`## Tickets`), a paragraph, a list's item or a table's row (`| Gerlan | | 7.30 |`), without stamps or HTML tags. Struck words look like `~~this~~`.
- As few lines are shown as will do, under the nearest unchanged heading. Paragraphs that were only split or joined aren't shown. A page of more than 5,000 passages, with hundreds that repeat, may show more than it needs to.
- "Elsewhere" has links, pictures and details, which are titles, alt texts and settings.
- "Only its layout has changed." means that none of those differ, as with a new empty row, or a change in a part that has since been ignored.
- "Its earlier text wasn't kept." means that the change began before the records held any text.

## What counts as an edit
A page's contents are its words, headings, title, other front matter, links and pictures' addresses. Spacing, HTML styling, comments, scripts, `<nav>`, the site's `<footer>`, ignored parts and anything outside a `<main>` aren't contents, and nor are the bytes of a picture.

The limits:
- Edits go unnoticed in most attributes other than a link's `href`, a picture's `src` and `alt`, and the `src` of an `<iframe>`, a `<video>` or the like. That includes `srcset`, `data-src`, `poster`, a button's `value`, a `<meta>` description, and the address in an `<area>`, an `<object>` or a `<frame>`.
- A picture's query isn't contents, so a new one in `/show.php?file=a.jpg` is missed. A link's is, so `minutes.pdf?v=20260609` is an edit.
- Edits go unnoticed in a heading above the `<main>`, and in a `<footer>` that has only a `<div>` around it, since that's taken for the site's. So do edits to the page's `<title>` if an icon in its menu has an empty `<title/>`.
- In Markdown, edits go unnoticed in Hugo's `{{<figure …>}}` if it has no space after `{{<`.
- They also go unnoticed in some rare Markdown:
  - a `<footer>` in a quotation that's marked with `>`
  - paragraphs between a stray `<!--` and a later `-->`
  - a line such as `[Time]: 7:30`, which is taken for a link's definition even inside a paragraph
  - the first of two definitions with the same label
  - a definition whose label differs from its link's in the case of an accented letter, as `[ŵyl]` does from `[Ŵyl]`
  - the number that a later list starts at, if an earlier list had the number before it.
- A page that isn't UTF-8 is read as Latin-1. So saving a Windows-1252 page as UTF-8 is an edit if it has curly quotes or dashes.

## Stamps
Changing only a stamp, such as "Last updated: Mon, 4 May 2026 at 10:15 a.m.", isn't an edit.
- A stamp is a label and then a date, with or without a weekday and a time.
- The label has one of the words updated, update, modified, edited, reviewed, revised, diweddarwyd, diweddariad, diweddaru, addaswyd, golygwyd and adolygwyd. It may be as long as "This page was last edited on" or "Diweddarwyd y dudalen hon ddiwethaf ar".
- It begins a sentence or a line, even a line inside a paragraph, in Markdown or HTML. It may also follow another stamp.
- Days and months are in English or Welsh, in full or in their usual short forms. A full stop after a short form, or in "a.m.", makes no difference. 2026-05-03, 3/5/26 and May 2026 are dates too.
- The date has to include a year, unless the label says "last", "diwethaf" or "ddiwethaf".

A new date in Markdown's front matter isn't an edit either, if its key is `lastmod` or a label like a stamp's, such as `last_modified_date` or `published`. A `date` or `dyddiad` dates the page only at the top level. One that's indented under another setting, or comes under a heading such as `[event]`, is contents. So are other settings, such as `event_date`.

Anything else in the text is contents, such as "Update: 7.30 on Friday", "Revised: 14 June at 7pm" and "Prices will be updated on 1 April 2027". Wrapping a paragraph's lines afresh is no change.

No rule can recognize every stamp, and this one has limits:
- A label's only other words can be this, the, page, was, last, y, dudalen, tudalen, hon, wedi'i, diwethaf and ddiwethaf, with a word such as "on" or "ar" before the date. So "Site last updated:", "Date modified:" and "Diweddarwyd y wefan ar" are contents, along with their dates.
- A time zone such as -0500 is contents, so the change to -0600 is an edit.
- Other labels and dates are contents, as in "Published 3 May 2026" or "Last updated yesterday". So is a year outside 1900 to 2100, or a date in another paragraph or cell than its label.
- News in a stamp's shape is missed. In "Update: 14 June 2026 is the new date", only the words after the date count. An event's day is also missed if it's front matter's top-level `date`.
- A line carries on the sentence above, and so doesn't begin a stamp, if it and the word before it both begin with a small letter. That doesn't apply if the label says "last".
- If wrapping moves a stamp to or from the start of a line, and any stamp on the page changes before the next survey, the page counts as changed.
- If wrapping does that to a stamp on a page with a waiting change, and the stamp has a new date since that change began, `changes` shows it as text.

## Formatting Markdown
These aren't contents, so changing them is no edit, and `changes` doesn't show them:
- The spaces around a table's cells, and the number of dashes in its rule. Moving words to another cell is an edit.
- Comments in front matter. As in YAML and TOML, a `#` doesn't begin one inside quotes or under `>` or `|`, and nor does it inside a word in YAML. Words after such a `#` count.
- The wrapping of front matter's values, whether they're plain, quoted, in brackets or under `>` or `|`.

The limits:
- `title: Issue #412` has the value "Issue" and a comment, so a new number is missed. Put such a value in quotes.
- A table has a rule, or rows that begin and end with a bar. One in code is only text.
- Other formatting is an edit, such as a rule's colons, new bars at the start of rows, another order of settings, or a list in brackets that becomes one with dashes.

## Ignoring parts of the template
If a template has no `<main>`, its sidebar counts as contents. Name such parts, with commas between them:

    twinpages survey cy en --ignore sidebar,promo

In an HTML page of either tree, an element is ignored if its id, or one of its classes, is exactly one of the names. It and all that's inside it are treated like a `<nav>`. Its words, links and pictures aren't contents, whether for finding changes, showing them, or spotting copies and stubs.

The records remember the names, and the report's second line lists them. Giving `--ignore` again replaces them, and `--ignore ""` drops them all. A dry run uses the names that it's given, and remembers nothing, so try new names that way first. A name with a space in it, or a comma without a name on each side, is a wrong argument. A name that no page has is fine.

Changing the names puts no page behind by itself, and clears no waiting change. An edit that the same survey finds still counts, unless it's in a part that the old names or the new ones leave out. A waiting change that was all in a part that's now ignored stays listed, in case the name is a mistake, so `settle` it. Until you do, a real edit to its partner is taken for catching up, and isn't listed as a change.

A mistaken name can take in a page's story, so that it's listed as a stub. Edits outside that part aren't lost. Once the name is dropped, the pair is treated as if it had been a translation all along, including any edit that the same survey finds. A real stub's first translation still leaves its original up to date.

The limits:
- A part runs to its matching end tag. An element that has none is read as if it had no name. That includes an `<img>`, a tag that ends in `/>`, a `<p>` or `<li>` whose end tag is left out, and one that's still open when the `<div>`, cell or other container around it ends.
- A stray end tag can change where a part ends. An extra `</div>` in a named cell stops the cell from being ignored. An extra `</p>` can close a named `<p>` whose own end tag was left out, and so hide the paragraphs between them.
- A name that takes in the stories of both pages may give no warning, and edits to them are lost while it's in force.
- Translating a stub that a sidebar had hidden can put the original behind. That happens if the stub's sidebar changed before it was named, or if the survey that first names it also finds the translation. `settle` the pair.
- `<html>`, `<body>` and `<main>` are read as usual, whatever their own ids and classes are.
- Markdown pages are read as usual, including any HTML in them.
- If a page stops being a stub while the name stays, that's only taken for a real first translation if it was a copy, had a known phrase, or was under half as long as its partner once it's given back the words that the name took from it alone. Otherwise it's listed as changed when the name is dropped. So `settle` a translated stub if only its own page had a long sidebar.
- A page can't catch up while it looks like a stub, and dropping the name doesn't clear the change that's left waiting.
- An edit is only found again if the two pages were a pair when it was made, and page-texts/ hasn't been removed since.

## Stubs
A page of at most 40 words is a stub if its partner is far longer, which means **more than 4 times as many words, plus 20**. So a page of 10 words is a stub beside one of 61, and a page of 40 beside one of 181. Words are runs of letters in the text and the headings: numbers and stamps don't count, and "mae'r" is two.

A page of at most 40 words is also a stub if it has nothing but headings, or has a known phrase such as "translation to follow", unless its partner is like that too. So is one that links to the other tree and has no words outside its headings and links, if its partner has some.

A stub is listed as "just a link to" the other page if its text links to the other tree, and otherwise as "just a placeholder for" its partner. Two short pages can still be a pair. If a page is short on purpose, `settle` it, and it's left alone until either page changes.

The first translation of a stub, link or copy doesn't put its original behind, unless both were listed as having the same text. If the pages were a translation before, or were settled, they're compared with what they said then. So a page that's cut to "The fair is postponed", and comes back with a new date, is listed as changed.

A link that names a host may lead to another site, and any page may link to a tree's front page. If such a link is all that paired a stub, then once the stub is filled in, both pages are paired as they would be with no records. That holds even if the stub was settled, but a confirmed pair stays. The limits:
- The link isn't all that paired them if either page has another kind of link to the other, or if their pictures, numbers, names and headings made them a plausible pair.
- A page is only filled in once it's no longer a stub. So a story of 30 words is still listed as a placeholder for a linked page of 150, until you `reject` the pair.

A placeholder isn't recognized if it has more than 40 words, or if its partner is short and its wording is unknown, as with "Gweler y [dudalen Saesneg](…)". Nor is it if its short partner happens to say "English only". One that has too little in common with its original to be paired is listed as untranslated, like any page without a partner.

A real page of at most 40 words is taken for a stub if it happens to have a known phrase, as in "Tickets are only available in the shop". While it's listed as one, no change to its pair is.

## Copies
A page is a copy if, headings aside, it has all of its partner's text word for word, that text is in the wrong language for its tree, and it adds at most 40 words, such as an apology. Those may be anywhere in it. Words are counted as they are for stubs, so numbers, capitals and punctuation make no difference. A page is also a copy if it's in the wrong language as a whole, and shares about half of its text with its partner.

The limits:
- A copy under a longer note can pass for a translation. So can one under any note if it lacks a word of its partner's, as after an edit to the original, or has its paragraphs in another order.
- A text's language is told from common words such as "the" and "yn". It takes three of them, and four times as many as the other language has.
- The Welsh tree is the one with the greater share of Welsh pages. If that doesn't settle it, the note's language is taken for its tree's.
- So the originals can be called the copies if the Welsh tree has no Welsh yet, and the English one has a page in Welsh.
- A short copy can pass for a translation inside a Welsh template that has no `<main>`, until its sidebar is named.

## How pages are paired
Two pages score for the pictures, numbers, names and heading structure that they share, and for links to each other. A clue counts for less the more pages have it. A high score with no close rival makes a sure pair. Sure pairs then teach which folders correspond, and vouch for the pages that they link to or from, round after round. What's left is paired as uncertain if it's plausible.

On a made-up archive of 55,000 pages, a survey takes a few seconds and about 470 MB, or up to twice as long if it changes the names, and the other commands take under a third of a second, including `changes` with 50 pairs waiting. It's sure of 82% of the true pairs and of no wrong ones, and offers nearly all the rest as uncertain. It hasn't been tried on a real paper's archive.

The limits:
- One clue can be enough for a sure pair. Two unrelated stories are matched if only they have a certain stock photo, or if they have the same file name in corresponding folders. `reject` such a pair.
- A first survey of 8,000 pairs that are chained by "previous" and "next" links takes about a minute, and 12,000 take two. Later surveys are quick.
- A first survey of 55,000 pages also takes about a minute if each has 150 names and 30 numbers.

## The text that's kept
Your pages' words are in page-texts/ in the records' folder, which takes about as much room as the pages do. It has every page as it was last surveyed, including its ignored parts, and any earlier version that a change could still be compared with. That includes a page that has been deleted, if it had a partner. Each survey and decision drops the rest.

To erase them all, remove page-texts/. No pair, decision or waiting change is lost by that, but those changes can no longer be shown.

## Upgrading
Records from any earlier release still open, but that release can't read them once they're saved again. A change that they had already lost stays lost.

This is the eighth release, v8, and src/older/releases.stet lists them all. Look at your records before you upgrade, to see which of the parts below are about them. If one part is, so are all those above it.

| Your records are from | If | That release was the first to |
|-|-|-|
| before v8 | records.json has no `has_older_rules` | pass over Markdown's formatting, and spot a copy under a note |
| before v7 | records.json has no `ignored` | have `--ignore` |
| before v6 | no survey ever made page-texts/ | have `changes` |
| before v5 | records.json has no `leads` | keep a change through an edit to both pages |

### Records from before v8
The first survey carries them over. It puts no untouched page behind, and clears no waiting change, even one that was only formatting, so `settle` that. A pair that's now seen to have a copy under a note is listed as a copy. The limits:
- Until that survey, `changes` still shows front matter's comments and wrapping.
- A page that has been reformatted since the last survey is compared with its kept text. It counts as changed if there's none, or if it has also moved. An edit to nothing but its layout, such as a rule's colons, is missed.
- That text has no indents or opening quotes. So `# A note` is taken for a comment there, even if it ended a value, and `#note` isn't. `changes` may show such a comment, a picture that was commented out, or one beside a setting that has changed.
- A stub's vague link is only noticed by a survey with v8. If the stub is filled in before one, or has been settled, `reject` its pair.

### Records from before v7
The first survey that names a part counts an edit made there since the last one. So run a survey without names first.

These records have no markup for their text. So a version that has left the trees by the first survey after upgrading, such as the one that a waiting change started from, can only be compared with the whole page:
- `changes` then shows what differs in an ignored part too, unless that's only a number, as in a new issue's.
- A page that's put back to such a version, or comes back as it, counts as changed if its ignored part differs. That also happens with any records, if page-texts/ was removed before the names changed.

### Records from before v6
These have no text, so a change that's already waiting is listed by `changes` but can't be shown. Edits made after the first survey with v8 can be, unless they add to such a change.

### Records from before v5
A page that's now read differently may count as changed once. That can happen if it has an HTML table, words that are struck out, a section's `<footer>`, an event's `date`, markup in code, or other text that was taken for markup or for a stamp. If both pages of a pair do, any waiting change stays. If just one does, it can put its partner behind or clear a waiting change, and either way it can hide a new edit. So run a survey just before upgrading, and check "Back in step" in the first one after.

These records don't say when a change was found, so it goes to any new partner that hasn't changed since the upgrade.

## The proofs in full
A survey reduces each page's contents to a fingerprint, and a page "changes" when its fingerprint does. The proofs start from those fingerprints and the pages' word counts, and end at the lists that go into the report. **Reading the pages is only tested**, so no proof says that an edit is noticed, or that a stamp, an ignored part or Markdown's formatting is left out. The report's wording is only tested too.

Proved, about editors' decisions:
- No page is in two pairs, and no pair is on the list of rejections.
- A confirmed pair stays until it's rejected, and a rejection stays until those very pages are confirmed. Either can get a new path, but only for a page that has left its old one empty, or has turned up elsewhere along with its partner.
- A decision that's accepted is carried out and saved. It makes no other pair or rejection, and leaves other pairs as they were, except an unconfirmed one that loses a page to a confirmation. Confirming pages that are already a pair keeps their waiting change. Reading the pages' names, and accepting a valid decision, are only tested.
- Whatever is saved is loaded again, with every pair, former pair, waiting change, rejection and name to ignore. Each command saves just what it made of the records that it loaded, and a dry run saves nothing.

Proved, about changes. These are for one survey of a pair that stays a pair, with a page at both of its old paths, unless it has been archived. They don't cover what a change of `--ignore`, or an upgrade, does to the records first.
- If just one page of a confirmed or matched pair differs from when they were last a translation in step, it's listed as changed, whatever stood in for either page in between. While either is still a stand-in, that's listed instead. This leaves out a pair that rests on a stub's vague link.
- In a translation, a page with a waiting change stays listed if it's edited again, whatever its partner did in the same survey, unless the edit undoes the change.
- If neither page has changed, the same page is ahead as before, or neither is.
- A page is only put ahead if it has just changed, if it alone differs from their last translation, or if its partner is put back to a version that lacked its change.

Wrapping a page's lines afresh can change its fingerprint, by moving a stamp to or from the start of a line. The first two rules aren't proved for a survey that finds this.

Proved, about moves and wrapping:
- Following a page to a new path loses no pair's history. A page is only taken to have moved to one with the same fingerprint.
- A page is only taken to have been wrapped afresh if all its words, stamps included, are the same. That doesn't change which page is ahead, unless it gives the page a fingerprint that it had when the pair was in step.

Proved, about names to ignore:
- A survey saves the names that it's given, or else those that it loaded, and a decision leaves them as they were. Reading the option is only tested.
- If no name was ever given, a survey starts from the records just as they were loaded, unless they still have fingerprints from before v8.
- New names, or an upgrade, give the versions in the records new fingerprints. That step makes no pair, parts none, and keeps every decision.
- After that step, a page that was ahead still is, unless either page now matches a version from when they were in step. A pair that was in step still is, unless it has changed while a page was missing, a stand-in or parted from its partner. If the old names had made one page look like a stand-in, only the first of those is proved, and only for a change that was already waiting.

It's only tested that the new fingerprints are right, and so that changing the names, or upgrading, puts no page behind. So is telling a mistaken name from a real stub, and finding the edits that it hid.

Proved, about what a survey lists:
- A page is listed as untranslated just if it has no partner, its partner has gone, or it's judged to be a stand-in for its partner and isn't settled.
- A page of at most 40 words with a far longer partner is always judged to be a stand-in. So is at least one page of a pair that have exactly the same contents, with words in their text. Spotting any other stand-in, such as a copy under a note, is only tested.
- If a pair has both its pages, it's listed if it's uncertain. A page of it that's ahead is listed too, unless one of the two is listed as a stand-in. No other page is listed as changed on one side.

Proved, about `changes`:
- Each page that a survey lists as changed is among those that `changes` picks from that survey's records. It picks just the pairs with a page ahead, both pages found, and no unsettled stand-in. Narrowing those to PAGE, and all that's printed, are only tested.
- A survey stores its pages' text before it saves the records, and adding a page's text leaves all other text as it was.
- Text is only dropped after the records are saved. The versions that `changes` would compare, for either page of any pair, are never chosen to be dropped. Writing and reading the files of text are only tested.
- `changes` saves nothing, and a dry run keeps and drops no text.

Checked at run time: the program can write only in the records' folder, and refuses to put that inside a tree. Records that give a page two partners are refused as damaged.

Only tested:
- Which pages are paired, including a stub that's filled in.
- That a move or an archived pair is noticed, that a pair waits for a page that's missing or a stand-in, and that a change outlasts a missing page.
- That a change outlasts a time when its pages aren't a pair.
- The history that a new pair starts with or takes over, including the change that a page brings to a new partner.
- Which pairs were translations in records from before v3, and which changes are waiting in those from before v5.
- Which changes are listed with "may not have caught up", and that one outlasts an edit to both pages that comes while either is a stand-in or renames one.
- That a first translation leaves its original up to date, and the list "Back in step".
- That every word, number, link and picture that differs is shown, in as few passages as will do, and that a new date isn't.
- That a version's text is still there when a change comes to need it, as after a move, a stand-in or a new partner, and that other text doesn't pile up.
- That an edit inside an ignored part is no change, and that an unchanged page isn't taken for a changed one when the names change, even if it moves or is away at the time.
- That swapping the trees changes no finding.
- That crashes, power cuts and simultaneous runs lose nothing.
