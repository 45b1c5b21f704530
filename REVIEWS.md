# Reviews

## 2027-01-08, of 08189b9

I pasted some 100 small indexes, with odd names, punctuation, references and word processor HTML,
and repeated each bug below through the page in Chromium. I also tried the capitals in both layouts,
a promotion and two merges with references following, pasting over work and undoing that, a reload,
full storage (it warns), and 4,000 entries with 2,000 broken references. About 10,000 jumbled texts
gave no panic, and their cuts saved the lines that they said. No proved rule failed.

Below, ` / ` is a new line and `→` is an indent of two spaces.

### Bugs, worst first

1. **A page break makes a main heading into a subheading, with no query.** Open a text file of
   `apples, 3 / ␌bananas, 4 / cherries, 6`, where ␌ is the form feed (U+000C) that begins each page
   of text from a PDF. None is indented, so there should be three main headings. It gave
   `apples, 3 / →bananas, 4 / cherries, 6`. With two lines allowed, the proposed cut left
   `apples, 3, 4 / cherries, 6`, and Changes said that every page was still cited.
2. **Folding loses a page in capital roman numerals, and nothing says so.** Paste
   `fog, 3 / →bells, XII, 14`, and fold `bells`. The spec keeps every page, so XII should be kept,
   or the fold refused with a query. There was no query, the result was `fog, 3, 14`, and Changes
   said "Every page that was read is still cited, with its mark." README.md said that Changes lists
   a page that was taken for part of a name, once that name is gone.
3. **A topic that's filed twice is missed if its name begins or ends with a word such as "A" or
   "The".** Paste `vitamins, 3 / →vitamin A, 12 / →vitamin C, 13 / vitamin A, 14 / vitamin C, 15`.
   Each subheading is also a main heading with other pages, so README.md calls for two queries. Only
   `vitamin C` got one. `Netherlands, 3 / →The Hague, 12 / The Hague, 40` got none either.
4. **A name with the word "see" is cut into a false reference, if it has no pages of its own.**
   Each of these should stay as it was pasted. They got only a Leads nowhere query, about a
   reference that nobody wrote.
   - `Murrow, 3 / See It Now (TV program) / →McCarthy episode, 5` lost a heading, and gave its
     subheading to the one above: `Murrow, 3. See also It Now (TV program) / →McCarthy episode, 5`.
   - `Canterbury, 8 / Canterbury, see of / →founding, 4` became
     `Canterbury, 8. See also of / →founding, 4`.
   - Italics don't help: `*Things to See in Rome* / →maps, 4` became
     `*Things to. See also in Rome* / →maps, 4`.
   - With Space it takes a page too: `Apostolic See 12` became `Apostolic. See 12`.
5. **A comma inside closing quotation marks, as American books have it, hides the first page.**
   Paste `fog, 3 / Keats, John, 8 / →letters, 9 / →“To Autumn,” 50, 52 / oil, 4`. The poem is on
   pages 50 and 52. It was named `“To Autumn,” 50`, on page 52 alone, with an Odd pages query, so
   each such title in a correct index has to be retyped. `*Titanic,* 12, 14` is read likewise. If
   most lines are like that, as in `Keats, John, 8 / →“Ode to Psyche,” 45 / →“To Autumn,” 50, 52`,
   the pages are read, but it's exported as `“To Autumn,”, 50, 52`, with two commas and no query.
6. **A title with a subtitle is split in two if it begins with a digit or an accented capital.**
   Paste `2001: A Space Odyssey, 45 / Écosse: A History, 4 / Scotland: A History, 5`. All three
   should be one name each, as the last was. With no query, it gave `2001 / →A Space Odyssey, 45`
   and `Écosse / →A History, 4`, and the proposed cuts left `2001, 45` and `Écosse, 4`.

### For the owner to decide

These may be deliberate, and I saw each of them.

- **Cuts can take what a general reference points to.** With `Bell Rock, 3 / →cost, 4 / cost. See
  under individual lighthouses / Eddystone, 8 / →cost, 9`, both `cost` subheadings are proposed.
  Once they're folded, the reference leads to nothing about cost, and there's no query.
- **Cuts can take what a broken reference means.** `fuel. See lamps, oil` is flagged, but doesn't
  protect `lamps: oil for`.
- **A subheading that lacks pages isn't flagged if its main heading twin has subheadings.**
  `birds / →puffins, 3 / puffins, 3, 9, 40 / →diet, 10` gets no query. README.md gives no exception.
- **In a run-in paragraph, `. See` takes in the subheadings after it.** `fog, 3; bells. See sirens;
  horns, 5; lights, 9` makes references of `horns, 5` and `lights, 9`. They're flagged.
- **Folding by hand loses a page that stayed in a name with no query,** as in `bells 12, 14`, which
  README.md gives, or `bells, A12, 14`. Only Changes shows it.
- **Two limits in README.md change a correct index with no query.** `See Paris, Texas` is printed as
  `See Paris; Texas` if only those two exist, and `Malcolm X` is filed before `Malcolm Island`.
- **Some HTML loses its subheadings.** Nested lists, and paragraphs that are indented by `margin`
  and not `margin-left`, come out as main headings if the plain copy has no indents. I saw this with
  HTML written by hand, and not through the page.

## 2027-01-08, of 7a6d105

This looks where the review above didn't, and doesn't repeat its bugs, which are still open.
Everything was done on the released page in Chromium, through its real clipboard. I tried the
alphabetical order, books of over 1,000 pages, names that are signs, Word-style HTML, copies from
web pages, and the RTF. I also tried dragging (during a search too), retyping pages on a card, bad
numbers in the fields, double clicks, Ctrl+Z in fields and dialogs, two tabs, a long Undo, and
indexes of 4,000 and 10,000 entries. There was no panic, and no proved rule failed.

As above, ` / ` is a new line and `→` is an indent of two spaces.

### Bugs, worst first

1. **In a long book, pages from 1000 to 2100 go into the name if a lower number follows, with no
   query.** Each input begins with `fog, 990, 1005`, which shows that the book is that long, so by
   README.md they aren't years.
   - Add `→bells, 1200, 1300, *45* / haze, 1200, 1300`, where the illustration is listed last, as
     README.md allows. Folding `bells` should give `fog` all three pages. It gave
     `fog, *45*, 990, 1005`, and Changes said "Every page that was read is still cited, with its
     mark." The subheading had been named `bells, 1200, 1300`.
   - Add `haze, 1112, 1114, 116, 1118`. README.md calls for an Out of order query on that slip.
     There was none, and the heading was named `haze, 1112, 1114`.
2. **Pasting formatted text turns plain pages into illustrations.** Only a page that's shown in
   italics should get that mark. Neither of these got a query.
   - Paste `fog, 12, 14` with the HTML
     `<p class=MsoNormal>fog, <span style='mso-bidi-font-style:italic'>12, </span><i>14</i></p>`.
     That style of Word's applies only to scripts such as Arabic, so 12 is upright. It gave
     `fog, *12*, *14*`, and Changes said that nothing had been changed. I wrote this HTML by hand,
     as there's no Word here.
   - Copy `<i>Titanic<span class=r>, 3</span></i>` from a web page where `.r` is
     `font-style:normal`, so that 3 is upright. It gave `*Titanic*, *3*`.
3. **A title that's a subheading is misfiled if it begins with a word such as "As", "To" or "For".**
   Paste `Shakespeare, 3 / →*As You Like It*, 12 / →*Hamlet*, 14 / →*Twelfth Night*, 16`. That's
   already in order, since such a word is part of the title. In both orders, *As You Like It* was
   put last, under Y. There's no query, Changes says that nothing has been changed, and she can't
   move it back. *To the Lighthouse* went before *Orlando*. Names suffer too: as subheadings,
   `An Lushan rebellion` went after `coinage`, and `A. J.` after `Christopher`. README.md doesn't
   say that any word is passed over in filing.
4. **A heading that's a sign loses the sign, and may become a subheading.** Paste these, as a
   programming book has them: `& (ampersand), 3 / * (asterisk), 45 / - (minus sign), 12 /
   ; (semicolon), 7 / : (colon), 8 / arrays, 20`. They're six main headings. With no query, it gave
   `& (ampersand), 3 / →(asterisk), 45 / →(minus sign), 12 / arrays, 20 / (colon), 8 /
   (semicolon), 7`. With four lines allowed, the cut left `& (ampersand), 3, 12, 45`. The `*` and
   `-` could be bullets, but the `;` and `:` can't.
5. **Subheadings that are dashed with two hyphens become main headings.** Paste
   `fog, 3 / --bells, 4 / --horns, 5 / haze, 6 / -- dust, 7`. README.md says that subheadings can be
   dashed, and `--` is plain text's dash, so there should be two main headings. With no query, they
   were parted from their parents: `--bells, 4 / -- dust, 7 / fog, 3 / haze, 6 / --horns, 5`.
6. **Undo stops after 200 steps, and each *stet* is a step.** Paste
   `fog, 3 / →bells, 4 / haze, 5` and 210 lines such as `topic0. See gone0`. Delete `fog`, let 200
   queries stand, and press Undo until it's disabled. README.md says that any change can be undone
   until the page is reloaded. `fog` and `bells` didn't come back.
7. **Some names come back misspelled, with no query.**
   - `Amazon.com. See also retail / →books, 4 / retail, 3. See also Amazon.com; shops / shops, 5`
     should be unchanged. The full stop joined the name, so the export had `See also Amazon.com.;
     shops`, and `Amazon.com., 9` once it was given a page.
   - `Yahoo! See retail` was exported as `Yahoo!. See retail`.
   - `M*A*S*H, 4` lost two asterisks in Proof and the RTF, where it's `MAS*H` with an italic A.

### For the owner to decide

These may be deliberate, and I saw each of them.

- **A broken reference can be turned into a wrong one, with no query.** With only
  `Mercury (planet)` in the index, `quicksilver. See mercury` is printed as `See Mercury (planet)`.
  With only `turkey`, `Ottoman Empire. See Turkey` is printed as `See turkey`. README.md doesn't say
  that case and glosses are passed over.
- **A general reference loses its "under".** `cost. See under individual lighthouses` is printed as
  `cost. See individual lighthouses`, which no longer tells the reader to look for a subheading. A
  test expects this, but README.md says that it "keeps its wording, even after *See under*".
- **One heading with two years makes the book long.** With `elections, 1992, 1996` in the index,
  `World War, 1939–1945 / →causes, 8` cites its dates as pages, and is printed with `1939–45`.
- **More titles are split than bug 6 above gives.** `Frankenstein; or, The Modern Prometheus, 45`
  and `‘Hyperion: A Fragment’, 5` each get a subheading, with no query. The cuts then leave
  `Frankenstein, 45` and `‘Hyperion, 5`.
- **Formatting can be dropped with no warning.** Copied from a real web page, nested lists and
  paragraphs with `margin-left:2em` came out as main headings. One picture with `alt` text cost the
  whole paste its italics. In hand-written Word HTML, italics and indents that came from a class in
  its style sheet were lost.
- **Small differences in indent make headings.** `fog, 3 / —bells, 4 / — horns, 5` puts `horns`
  under `bells`. If the entries are indented under their dividing letters, `A` and `B` become the
  main headings. Neither gets a query.
- **Run consecutive pages together joins notes and figures.** `45f, 46f, 212n1, 213n1` becomes
  `45–46f, 212–13n1`, so two footnotes read as one. It can't be asked for the plain pages alone.
- **Enter can pick a heading of the other case.** With `China` and `china`, typing `china` in
  **Merge into…** and pressing Enter merges into `China`.
- **A change in a second tab empties the first tab's Undo.** README.md doesn't say so.
- **Changes is slower than README.md's figures if there are many notes.** With 4,000 entries, and
  three locators in ten being notes, an Undo took 1.9 seconds while it was open, against 0.5 with no
  notes. With 10,000 entries it took 5.
