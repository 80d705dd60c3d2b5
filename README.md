# twinpages

Pairs the pages of a Welsh and an English tree whose folders and file names are themselves translated. It tells editors which pages are untranslated, which pairs are uncertain, and where only one side has changed. It reads HTML and Markdown, and never writes in the trees.

Build it with `stet build`, and put tmp/main on your PATH as `twinpages`.

## Using it
    mkdir -p cy/newyddion en/news
    printf '# Y ffair\n\n![](/ffair.jpg) Daeth 250 o bobl.\n' > cy/newyddion/ffair.md
    printf '# The fair\n\n![](/ffair.jpg) There were 250 people.\n' > en/news/fair.md
    printf '# Y bws\n\nDim bws yfory.\n' > cy/newyddion/bws.md
    printf '# The bus\n\nNo bus tomorrow.\n' > en/news/bus.md
    printf '# The hall\n\nIt is open again.\n' > en/hall.md
    printf '[English](/en/hall)\n' > cy/neuadd.md
    twinpages survey cy en > /dev/null
    echo 'Diolch i bawb.' >> cy/newyddion/ffair.md
    twinpages survey cy en

The second survey prints:

    Surveyed cy/ (3 pages) and en/ (3 pages).

    Untranslated pages (1)
      cy/neuadd.md is just a link to en/hall.md

    Uncertain pairs (1)
      cy/newyddion/bws.md and en/news/bus.md

    Changed on one side only (1)
      cy/newyddion/ffair.md changed, but en/news/fair.md hasn't

Editors answer with the names in the report, in either order:

    twinpages confirm cy/newyddion/bws.md en/news/bus.md
    twinpages settle cy/newyddion/ffair.md en/news/fair.md
    twinpages pairs

| Command | What it does |
|-|-|
| `survey TREE TREE` | Reports what needs attention. With `--dry-run`, it remembers nothing. |
| `pairs` | Lists the pairs, and the folder names that it has learned. |
| `confirm PAGE PAGE` | Keeps the pages as a pair, whatever the evidence. |
| `reject PAGE PAGE` | Keeps the pages apart. This also undoes a confirmation. |
| `settle PAGE PAGE` | Says that the pair needs no translating as it was last surveyed, as after a spelling fix or for a deliberate copy. |

The records are in .twinpages/, or the folder that `--records` names. The exit code is 0 whatever a survey finds, 1 if an editor's command is refused, 2 for a wrong argument or a file that can't be read or saved, and 3 if output was lost.

## How pages are paired
Two pages score for the pictures, numbers, names and heading structure that they share, and for links to each other. A clue counts for less the more pages have it. A high score with no close rival makes a sure pair. Sure pairs then teach which folders correspond, and vouch for the pages that they link to or from, round after round. What's left is paired as uncertain if it's plausible.

On a made-up archive of 55,000 pages, a survey takes about 4 seconds and 220 MB. It's sure of 82% of the true pairs and of no wrong ones, and offers nearly all the rest as uncertain. It hasn't been tried on a real paper's archive.

## What's proved, and what's only tested
Proved:
- No page is in two pairs, and no pair is on the list of rejections. That a rejection stays on that list is only tested.
- Pairing the pages, confirming and settling keep every confirmed pair, and rejecting removes only the pair that it names. A page that's followed to a new path keeps its pair. Noticing the move, and saving and loading the records, are only tested.
- A survey never puts a page of an existing pair ahead of its partner unless the digest of its contents has changed. If just one page's digest differs from when they were last in step, that page is ahead, unless either was a link, copy or placeholder. What goes into a digest, the history that a new pair starts with, and the wording of the report are only tested.
- A dry run saves nothing.

Checked at run time: the program can write only in the records' folder, and refuses to put that inside a tree. Records that give a page two partners are refused as damaged.

Only tested: which pages are paired, which are taken for links, copies or placeholders, that every page without a partner is reported, that swapping the trees changes no finding, and that crashes, power cuts and simultaneous runs lose nothing.
