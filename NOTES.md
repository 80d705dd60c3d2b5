# Notes

## Rules that must always hold
1. No page has more than one partner.
2. A pair that an editor confirmed is kept until an editor rejects it, even if its pages are rewritten, moved or missing.
3. Neither language is the original: swap the two trees, and the findings are the same.
4. A page with no translation is always brought to the editors, even if a link or a copy stands in its place. A stub is reported, in either tree, until it's translated or settled.
5. A change to just one page of a pair is reported until somebody deals with it. A change to any words or numbers of its text counts, apart from a stamp's or an ignored part's. It isn't lost when:
   - either page is a stand-in for a while
   - one survey finds an edit to both pages, unless that undoes the change
   - a wrong pair is corrected, while the real partner is untouched
   - both pages are archived together, unchanged, which never parts a sure pair either
   - a mistaken name has hidden it, if it's outside that part and the name is dropped.
6. What isn't contents never puts a page behind, clears a waiting change or is shown as a change. That means a newer date on unchanged contents, whether it's a file's time, a date in metadata or a stamp. It also means a Markdown table's padding and front matter's comments and wrapping, and the upgrade to that rule with the pages untouched.
7. Adding or dropping a name to ignore never, by itself, puts a page behind or clears a waiting change. While a survey has a name remembered, no later edit inside that part puts a page behind.
8. Every page that a survey lists as changed is shown by `changes`, with every word, number, link and picture that differs, unless its earlier text wasn't kept.
9. A survey never changes the site, and pages' text is kept only in the records' folder. Neither a crash nor a second run loses an editor's decision, or any text that a waiting change needs.

## Other rules
These are the ones that neither SPEC.md nor README.md gives.

### The trees and the records
- The trees have to be separate folders. Each is named by its real path from the folder that holds both, and records made for other names are refused.
- Pages end in .html, .htm, .md or .markdown. Names that begin with a dot, pipes and devices are ignored.
- If any page, picture or folder can't be read, the survey fails and saves nothing.
- A symbolic link to a page of the other tree is "just a link". Other symbolic links aren't followed, and are listed unless they're pictures.
- `changes` and a dry run wait for a survey that's running.
- If text that's no longer needed can't be dropped, the command only warns.
- A file of text that's damaged is left as it is, and stops surveys, and any `changes` or dry run that needs it. If it's removed, the next survey keeps its pages' present text again.

### Contents
- A `<footer>` is the site's unless it's in a `<main>`, `<article>`, `<section>`, `<aside>`, `<blockquote>`, `<figure>`, `<details>`, `<dialog>` or `<fieldset>`. A tooltip and `<ol start>` aren't contents.
- The row and column that words are in are contents in an HTML table, and so are the rows and columns that a cell spans. So an empty row above them is an edit.
- Which words and pictures are struck out is contents, unless they're in a stamp.
- In front matter, a top-level `date` or `dyddiad` is ignored whatever its value is, and so are `lastmod`, `updated` and the like at any level, even if the value has other words. Inside another setting's value, such a line is only ignored if it has nothing but a date.
- In Markdown, fenced and indented code is text, whatever markup it has. Only a line of at least as many of a fence's marks, and nothing else, closes it. Words in quotes are a link's title only if they follow one address and end the link.
- In Markdown, a list's numbers are contents unless they count up from 1.

### Ignored parts
- An ignored part's links still help to pair its page, as a `<nav>`'s do. Nothing else in it has any effect, even a `<main>`, a `<title>` or a redirect. An ignored row or cell takes up no place in its table, and an ignored `<span>` doesn't split its paragraph.
- When the names change, each version that the records know is read again with the new ones. So a partner whose only edits were in a part that's now ignored counts as unchanged, and once a name is dropped, `changes` shows what differs in that part too.
- If adding a name shows that a pair in step has a copy or a stub, the pair counts as never having been a translation while the name stays, unless it's settled.

### Pairs and moves
- A sure pair lasts through rewrites until it's rejected, unless only a stub's vague link made it. If one page is missing or a stand-in, the other may get a new sure partner, unless the pair is confirmed. Otherwise the pair waits for it. When a stand-in gets its first translation, both pages may get new sure partners too.
- If an uncertain pair is dropped, its pages are reported as untranslated or in another pair.
- If a translation is dropped or rejected, and its pages are later paired again, they're compared as if the pair had lasted.
- Only a paired page is followed to a new path after a survey has found it missing.
- A stub that goes, and one with the same words that appears, are taken for a move, so a confirmed pair can follow it to another article's stub.
- A rejection doesn't follow a page that's renamed and edited, or renamed while it's missing, so the two may be paired again.
- `confirm` and `reject` act on the pages as they were last surveyed.

### Waiting changes
- Unless it was settled, a pair that gets in step again is listed once under "Back in step". A partner doesn't catch up by becoming a stand-in, or by going back to what it said before that.
- A page that's put back as it was when the pair was last in step counts as unchanged. So after an edit to both pages, putting the partner back brings back "changed earlier, but … hasn't", and putting the changed page back leaves the partner ahead.
- When a page brings its change to a new partner, that partner counts as unchanged after a move, a new stamp or fresh wrapping, but not after being missing for a survey. If both pages bring a change, they start in step. So if different surveys found their changes, just the later one is kept. A partner that arrived between two edits starts in step, though it may lack the second.
- A page keeps its change while it has no partner, or one that's too new for it, whatever its wrong partner does after they're parted. An edit that's found while it's parted counts too. It loses the change if that's undone, or settled or caught up with in the pair that it's in.
- If neither page brings a change, and one's last sure partner has gone or become a stand-in, the new pair takes over that pair's history, whether a survey or an editor makes it, and even after a rejection. A change that was waiting stays in doubt if the changed page was edited again when its partner was, or later. Any other new pair starts in step, including two pages that have each lost a partner.

### Stand-ins
- Both pages of a pair can be stubs, as a 35-word apology and its 3-word partner are. Both are listed.
- A page that's both a copy and a short apology is listed as a copy.
- If there's no telling which page is the copy, both are listed as having the same text. So are exact copies that have any word in their text, or several in a title, an alt text or a setting.
- A pair with a stand-in is reported as untranslated, and not also as changed.
- A first translation leaves its original up to date even if the stand-in was removed first, or was a far shorter page that had no partner yet.
- If the pair was ever a translation or was settled, a page that comes back different from being a stand-in is a change, unless its partner has changed too. So a Welsh page that's withdrawn and then translated afresh leaves the English listed as behind, until an editor settles it.
- A settled copy is reported again when either page changes.

### What `changes` shows
- It doesn't judge stand-ins afresh after a `confirm`. Until the next survey, a page is a stand-in just if the last one took it for one.
- `changes PAGE` prints "No changes are waiting." if the page has no partner, or its pair is in step or left out.
- A stamp that was only wrapped isn't shown.
- A list's items that were only split or joined aren't shown, and nor are such paragraphs, even beside a passage that was edited. Headings and HTML rows aren't split or joined.
- A Markdown table's row is shown as it's written, or with even padding if it has a stamp, and the rule under its heading isn't shown. An HTML row has all that's in its cells, apart from any table, whose rows are passages of their own. A cell with words is shown once, however many columns it spans.
- A redirect is shown as a `link:`. A picture is shown without its query, and as `~~/a.jpg~~` if it's struck out. A setting is shown on one line, with its key in small letters and without `_` or `-`.
