# Notes

## Open questions about the spec
- **How long is a one-sided change reported?** The spec says "since the last survey". Read strictly, one unread report would lose the change for good. So it's reported until the partner changes too, the change is undone, or an editor settles it.
- **Which dates are "a newer date"?** Taken to be the file's times, the dates in a page's metadata, and a line such as "Last updated 3 May 2026". Any other date in the text is contents, since a meeting may have moved.
- **What is a page?** Taken to be an HTML or Markdown file.

## Rules that must always hold
1. No page has more than one partner.
2. A pair that an editor confirmed is kept until an editor rejects it, even if its pages are rewritten, moved or missing.
3. A newer date on unchanged contents never makes the partner out of date.
4. A change to just one page of a pair is reported until somebody deals with it.
5. Neither language is the original: swap the two trees, and the findings are the same.
6. A page with no translation is always brought to the editors, even if a link or a copy stands in its place.
7. A survey never changes the site, and neither a crash nor a second run loses an editor's decision.
