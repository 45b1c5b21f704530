# Back of the Book Index

A page for checking a book's index. It keeps the entries in order, joins overlapping ranges, flags
what would mislead a reader, and proposes cuts if the index runs long. It has no server, and saves
your work in the browser. It's written in Stet, whose pages are experimental, and it has only been
tried in Chromium.

    stet run --watch    # serves it at http://127.0.0.1:8080, and needs Node 22.15 or later
    stet test           # the page tests need Chromium
    stet prove
    stet release        # writes the site to site/dist

## Using it

It opens on a sample that has faults planted in it.

1. **Paste an index,** and check the preview. Subheadings can be indented, dashed or run in. Pages
   can be written as `xii`, `123-5`, `*45*` (italic), `**45**` (bold), `45f`, `45n3` or `plate 2`.
2. **Pick an entry** to rename, nest, merge, promote, fold or divide it, or drag it onto another.
3. **Work through the Queries:** circular references, ones that lead nowhere or by a detour, topics
   filed twice with different pages, long strings, odd page numbers and empty headings. Most have a
   button that settles them, and *stet* lets one stand.
4. **Under Length,** say how many lines are allowed. Take the proposed folds, or keep a subheading
   and get another proposal.
5. **Proof** shows the lines that are counted, and **Changes** shows what you've done. **Export**
   gives text or RTF. Any change to the index can be undone, until the page is reloaded.

## The rules, and what's proved

These are proved for any index, for calls that return. The code is in site/src/rules.

| Rule | Where |
|-|-|
| Folding, merging, renaming, nesting, promoting and dividing leave exactly the same pages cited, each with its mark. | `Move.apply`, `divide`, `make_cuts` |
| After a move, a heading has the pages of the headings that went there, and no others. Subheadings go with their heading. | `Move.apply`, `Move.refile` |
| A cross-reference follows a renamed or moved heading, unless its two ends have become one entry. If its target existed, it still does. | `Move.apply` |
| No proposed cut names a heading that an entry points to, and making cuts never removes one, even if the proposal is out of date. | `propose`, `make_cuts` |
| No two ranges of an entry that have the same mark overlap. | `Pages` |
| Putting the outline in order adds, drops and rewords no heading, page or reference. | `outline` |
| Putting notes in order loses, repeats and rewords no page, and leaves no note after a higher one on its page. Telling which marks are notes on one page, and comparing their numbers, is only tested. | `in_printed_order` |

**The rest is only tested:** reading pasted text, printing and exporting, the alphabetical order,
where general references go, finding the queries, that cuts are found at all, spare a name that may
be a page and save the lines that they say, the small helpers that say which heading is above which,
and that each button calls the right rule and draws its result. Generated sessions of pasting,
moving and exporting are compared with a plain model, and entries that are broken among their pages
with the same entries unbroken. The outline, the proof and both exports have to agree on the order,
and a test reads all four back.

## What the brief left open

- Only ranges that share a page are joined. `12, 13` is two mentions and `12–13` is one discussion,
  so the entry's card offers to run them together. An illustration never joins the text around it.
- `45f` is a figure on page 45, and not "45 and the next page".
- The notes on a page go by their numbers, after the plain page and a bare `n`. A run such as
  `nn3–4` goes by its first. Each is written as it was typed.
- A line that ends in a comma, or in a range's dash, goes on if the next line begins with a page,
  whatever follows that page. So breaking an entry there doesn't change how it's read.
- A reference reads *See* if its entry has no pages or subheadings, and otherwise *See also*,
  however it was typed. *See under* becomes a reference to the subheading.
- A reference that begins "specific", "individual" or "names of", perhaps after "and", is general,
  unless the index has that heading. It isn't flagged, and keeps its wording, even after *See
  under*. General references are printed after the others, and one with "and" comes last.
- Two entries that both have pages may refer to each other. That isn't a circle.
- A topic is filed twice if two entries have the same words, apart from order, small words and
  English plurals, or if a subheading is also a main heading. Synonyms aren't found.
- A string is long at seven page numbers, and a line holds 40 characters. House style changes both.
  Lines are counted by characters in an indented layout, so a typesetter's count may differ.
- Cuts take the subheadings with the fewest pages first, and leave a long string only as a last
  resort. You can still fold a heading that's pointed to by hand, and its references follow. A
  misspelled reference protects nothing, so settle the queries before you cut.
- A query that you let stand comes back if one of its headings is renamed or moved.

## Limits

- Some lines can be read in two ways. `Great Storm, 1703` is taken to end in a year, unless the
  index shows that the book is that long, and `Charlemagne, 742–814` is taken to end in pages. A
  line that was broken in the middle of a name is read as two entries. A year at the start of a
  line is joined to a comma above it, as a page would be, so `films,` runs on into `2001: A Space
  Odyssey` unless the title is in italics.
- With no comma at the end of the line above, `30, 41` can't be told from `707, 45` under `Boeing`.
  So a subheading whose whole name reads as a page or a range, in digits and starting below 1000,
  stays a subheading. With or without a mark, it gets an Odd pages query, and is never proposed as a
  cut, even if you let the query stand. Changes doesn't count its name as a page.
- A roman numeral from I to XXXIX, in capitals, is filed as its number in both orders. It has to
  follow a word and a space, with no comma between, and be followed by a space, a comma or the end
  of the name. Italics make no difference. So `Naipaul, V. S.`, `chest X-ray` and `vitamin C` are
  filed by their letters, but `Malcolm X` is filed as a ten, and `The X Files` among the numbers.
- What can't be read as pages stays in the heading's name, and is flagged if it seems to hold some.
  Mend that before you merge the entry by hand, since its name doesn't survive a merge.
- Italics and indents from a word processor are tested on HTML in the style of Word's and Google
  Docs', written by hand, and not with those programs.
- With 4,000 entries, a change took 0.2 to 0.4 seconds. The browser's storage has room for roughly
  three times that many.

## Stet's parts

The page uses the starter's look, icons, uploads, tree_view, code_view, diff_view, undo, dialog,
toasts, tabs, menus, tooltips, shortcuts and combobox. It leaves out these:

- **sortable,** since the alphabet sets the order, and tree_view does the dragging.
- **data_table,** since the queries and cuts are sentences with buttons, and have no columns.
- **panes,** since the three columns have to restack on a narrow screen, where panes would scroll.
- **MultiSelect** for dividing pages, since they should all be in view, to be picked without typing.
