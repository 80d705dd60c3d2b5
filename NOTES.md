# Notes

## Open questions about the spec
- **Is `#412` in `title: Issue #412` part of the value?** It's taken that it isn't, as in YAML, whose readers never see it. In quotes, or under `>` or `|`, it is.
- **Does archiving keep an uncertain pair together?** It's taken that such a pair is still worked out afresh, as at every survey, so its new folders may part it. Its waiting change comes back if it's paired again.
- **Is a short story "filled in" if it's still far shorter than the page that its stub linked to?** It's taken that it isn't, since it can't be told from a reworded stub. It's listed as a placeholder for that page.

## Rules that must always hold
1. No page has more than one partner.
2. A pair that an editor confirmed is kept until an editor rejects it, even if its pages are rewritten, moved or missing.
3. A newer date on unchanged contents never makes the partner out of date, and never clears a waiting change. That means file times, dates in metadata and stamps.
4. A change to just one page of a pair is reported until somebody deals with it, even if either page is a stand-in for a while. A change to any words or numbers of its text counts, apart from a stamp's or an ignored part's.
5. Neither language is the original: swap the two trees, and the findings are the same.
6. A page with no translation is always brought to the editors, even if a link or a copy stands in its place. A stub is reported, in either tree, until it's translated or settled.
7. A survey never changes the site, and neither a crash nor a second run loses an editor's decision.
8. An edit that one survey finds on both pages never clears a waiting change, unless it undoes that change.
9. Correcting a wrong pair never loses a change while the real partner is untouched.
10. Every page that a survey lists as changed is shown by `changes`, with every word, number, link and picture that differs, unless its earlier text wasn't kept.
11. A new date on unchanged contents is never shown as a change.
12. Pages' text is kept only in the records' folder, and neither a crash nor a second run loses any that a waiting change needs.
13. Once a survey has remembered a name, a later edit inside that part never puts a page behind while the name stays.
14. Adding or dropping a name never, by itself, puts a page behind or clears a waiting change.
15. If no name was ever given, nothing is ignored, and the report doesn't mention names.
16. Archiving both pages together, unchanged, never parts a sure pair or loses a waiting change.
17. Once a mistaken name is dropped, it hides no edit outside its part.
18. Neither padding a Markdown table, nor front matter's comments or wrapping, nor the upgrade to these rules with the pages untouched, puts a page behind or clears a waiting change.

## Other rules
- The trees have to be separate folders. Each is named by its real path from the folder that holds both, and records made for other names are refused.
- Pages end in .html, .htm, .md or .markdown. Names that begin with a dot, pipes and devices are ignored. A page that isn't UTF-8 is read as Latin-1.
- If any page, picture or folder can't be read, the survey fails and saves nothing.
- A symbolic link to a page of the other tree is "just a link". Other symbolic links aren't followed, and are listed unless they're pictures.
- Contents are the words, headings, title, other front matter, links and pictures' addresses. Spacing, HTML styling, comments, scripts, `<nav>`, the site's `<footer>`, ignored parts and anything outside a `<main>` aren't, and nor are the bytes of a picture.
- An ignored part's links still help to pair its page, as a `<nav>`'s do. Nothing else in it has any effect, even a `<main>`, a `<title>` or a redirect. An ignored row or cell takes up no place in its table, and an ignored `<span>` doesn't split its paragraph.
- When the names change, each version that the records know is read again with the new ones. So a partner whose only edits were in a part that's now ignored counts as unchanged, and once a name is dropped, `changes` shows what differs in that part too.
- If adding a name shows that a pair in step has a copy or a stub, the pair counts as never having been a translation while the name stays, unless it's settled.
- A sure pair lasts through rewrites until it's rejected, unless only a stub's vague link made it. If one page is missing or a stand-in, the other may get a new sure partner, unless the pair is confirmed. Otherwise the pair waits for it. When a stand-in gets its first translation, both pages may get new sure partners too.
- A page brings its waiting change to a new partner that has been there, unchanged, since the survey before the change was first found. A move, a new stamp or fresh wrapping leaves a partner unchanged, but being missing for a survey doesn't. Older records can't tell, so their changes go to any partner that they have and that hasn't changed since. If both pages bring a change, they start in step.
- So if different surveys found the changes to both pages of a new pair, just the later one is kept. A partner that arrived between two edits starts in step, though it may lack the second.
- A page keeps that change while it has no partner, or one that's too new for it, whatever its wrong partner does after they're parted. An edit that's found while it's parted counts too. It loses the change if that's undone, or settled or caught up with in the pair that it's in.
- Otherwise, if a page's last sure partner has gone or become a stand-in, its next one takes over the pair's history, whether a survey or an editor pairs them, and even after a rejection. A change that was waiting stays in doubt if the changed page was edited again when its partner was, or later. Any other new pair starts in step, including two pages that have each lost a partner.
- Uncertain pairs are worked out afresh at each survey. If one is dropped, its pages are reported as untranslated or in another pair.
- If a translation is dropped or rejected, and its pages are later paired again, they're compared as if the pair had lasted.
- Only a paired page is followed to a new path after a survey has found it missing.
- A stub that goes, and one with the same words that appears, are taken for a move, so a confirmed pair can follow it to another article's stub.
- A rejection doesn't follow a page that's renamed and edited, or renamed while it's missing, so the two may be paired again.
- If nothing was waiting, an edit to both pages leaves them in step: nothing checks that they say the same.
- A waiting change is cleared by `settle`, by undoing it, or when a survey finds that just the partner has changed. Unless it was settled, a pair that this leaves in step is listed once under "Back in step". A partner doesn't catch up by becoming a stand-in, or by going back to what it said before that.
- A page that's put back as it was when the pair was last in step counts as unchanged. So after an edit to both pages, putting the partner back brings back "changed earlier, but … hasn't", and putting the changed page back leaves the partner ahead.
- A top-level `date` or `dyddiad` is ignored whatever its value is, and so are `lastmod`, `updated` and the like at any level, even if the value has other words. Inside another setting's value, such a line is only ignored if it has nothing but a date.
- The row and column that words are in are contents in an HTML table, and so are the rows and columns that a cell spans. So an empty row above them is an edit.
- Which words and pictures are struck out is contents, unless they're in a stamp.
- A `<footer>` is the site's unless it's in a `<main>`, `<article>`, `<section>`, `<aside>`, `<blockquote>`, `<figure>`, `<details>`, `<dialog>` or `<fieldset>`. A tooltip and `<ol start>` aren't contents.
- In Markdown, fenced and indented code is text, whatever markup it has. Only a line of at least as many of a fence's marks, and nothing else, closes it. Words in quotes are a link's title only if they follow one address and end the link.
- In Markdown, a list's numbers are contents unless they count up from 1.
- A link's query is contents and a picture's isn't. So `minutes.pdf?v=20260609` is an edit, and a picture's `image.php?id=28` isn't.
- Both pages of a pair can be stubs, as a 35-word apology and its 3-word partner are. Both are listed.
- A page that comes back from being a stand-in is a change if the pair was ever a translation or was settled, unless its partner has changed too. So a Welsh page that's withdrawn and then translated afresh leaves the English listed as behind, until an editor settles it.
- A page that's both a copy and a short apology is listed as a copy.
- The copy is the page that's in the wrong language for its tree. If that can't be told, both pages are listed as having the same text. So are exact copies that have any word in their text, or several in a title, an alt text or a setting.
- A pair with a stand-in is reported as untranslated, and not also as changed. If the pair has never been a translation or been settled, replacing the stand-in doesn't put the original behind, even if it's removed first, or was a far shorter page that had no partner yet. If it has, the pages are compared with what they were when last in step, as if the stand-in had never been there.
- `confirm`, `reject` and `settle` act on the pages as last surveyed. Confirming doesn't clear a waiting change, and a settled copy or stub is reported again when either page changes.
- `changes` compares a page as last surveyed with the version that its waiting change started from, and a partner that may not have caught up with its version when they were last in step. It waits for a survey that's running, and so does a dry run.
- `changes` doesn't judge stand-ins afresh after a `confirm`. Until the next survey, a page is a stand-in just if the last one took it for one.
- A stamp that has a new date, and has also been wrapped into the middle of a line, is shown as text, since a survey takes those words for contents. A stamp that was only wrapped isn't shown.
- `changes PAGE` prints "No changes are waiting." if the page has no partner, or its pair is in step or left out.
- Paragraphs and a list's items that were only split or joined aren't shown, even beside a passage that was edited. Headings and HTML rows aren't split or joined.
- A Markdown table's row is shown as it's written, or with even padding if it has a stamp, and the rule under its heading isn't shown. An HTML row has all that's in its cells, apart from any table, whose rows are passages of their own. A cell with words is shown once, however many columns it spans.
- A redirect is shown as a `link:`. A picture is shown without its query, and as `~~/a.jpg~~` if it's struck out. A setting is shown on one line, with its key in small letters and without `_` or `-`.
- The text of every surveyed page is kept, with its ignored parts, since any of them may be edited next. An earlier version is kept while a pair, a former pair or a page's waiting change could be compared with it, now or with other names, even if the page has gone. Each survey and decision drops the rest, and only warns if it can't.
- A file of text that's damaged is left as it is, and stops surveys, and any `changes` or dry run that needs it. If it's removed, the next survey keeps its pages' present text again.
