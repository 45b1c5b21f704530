# Reviews

## 2027-01-08, of 08189b9

I pasted some 100 small indexes, with odd names, punctuation, references and word processor HTML,
and repeated each bug below through the page in Chromium. I also tried the capitals in both layouts,
a promotion and two merges with references following, pasting over work and undoing that, a reload,
full storage (it warns), and 4,000 entries with 2,000 broken references. About 10,000 jumbled texts
gave no panic, and their cuts saved the lines that they said. No proved rule failed.

Below, ` / ` is a new line and `→` is an indent of two spaces.

### Bugs, worst first

1. **A page break makes a main heading into a subheading, with no query.** Open a text file of
   `apples, 3 / ␌bananas, 4 / cherries, 6`, where ␌ is the form feed (U+000C) that begins each page
   of text from a PDF. None is indented, so there should be three main headings. It gave
   `apples, 3 / →bananas, 4 / cherries, 6`. With two lines allowed, the proposed cut left
   `apples, 3, 4 / cherries, 6`, and Changes said that every page was still cited.
2. **Folding loses a page in capital roman numerals, and nothing says so.** Paste
   `fog, 3 / →bells, XII, 14`, and fold `bells`. The spec keeps every page, so XII should be kept,
   or the fold refused with a query. There was no query, the result was `fog, 3, 14`, and Changes
   said "Every page that was read is still cited, with its mark." README.md said that Changes lists
   a page that was taken for part of a name, once that name is gone.
3. **A topic that's filed twice is missed if its name begins or ends with a word such as "A" or
   "The".** Paste `vitamins, 3 / →vitamin A, 12 / →vitamin C, 13 / vitamin A, 14 / vitamin C, 15`.
   Each subheading is also a main heading with other pages, so README.md calls for two queries. Only
   `vitamin C` got one. `Netherlands, 3 / →The Hague, 12 / The Hague, 40` got none either.
4. **A name with the word "see" is cut into a false reference, if it has no pages of its own.**
   Each of these should stay as it was pasted. They got only a Leads nowhere query, about a
   reference that nobody wrote.
   - `Murrow, 3 / See It Now (TV program) / →McCarthy episode, 5` lost a heading, and gave its
     subheading to the one above: `Murrow, 3. See also It Now (TV program) / →McCarthy episode, 5`.
   - `Canterbury, 8 / Canterbury, see of / →founding, 4` became
     `Canterbury, 8. See also of / →founding, 4`.
   - Italics don't help: `*Things to See in Rome* / →maps, 4` became
     `*Things to. See also in Rome* / →maps, 4`.
   - With Space it takes a page too: `Apostolic See 12` became `Apostolic. See 12`.
5. **A comma inside closing quotation marks, as American books have it, hides the first page.**
   Paste `fog, 3 / Keats, John, 8 / →letters, 9 / →“To Autumn,” 50, 52 / oil, 4`. The poem is on
   pages 50 and 52. It was named `“To Autumn,” 50`, on page 52 alone, with an Odd pages query, so
   each such title in a correct index has to be retyped. `*Titanic,* 12, 14` is read likewise. If
   most lines are like that, as in `Keats, John, 8 / →“Ode to Psyche,” 45 / →“To Autumn,” 50, 52`,
   the pages are read, but it's exported as `“To Autumn,”, 50, 52`, with two commas and no query.
6. **A title with a subtitle is split in two if it begins with a digit or an accented capital.**
   Paste `2001: A Space Odyssey, 45 / Écosse: A History, 4 / Scotland: A History, 5`. All three
   should be one name each, as the last was. With no query, it gave `2001 / →A Space Odyssey, 45`
   and `Écosse / →A History, 4`, and the proposed cuts left `2001, 45` and `Écosse, 4`.

### For the owner to decide

These may be deliberate, and I saw each of them.

- **Cuts can take what a general reference points to.** With `Bell Rock, 3 / →cost, 4 / cost. See
  under individual lighthouses / Eddystone, 8 / →cost, 9`, both `cost` subheadings are proposed.
  Once they're folded, the reference leads to nothing about cost, and there's no query.
- **Cuts can take what a broken reference means.** `fuel. See lamps, oil` is flagged, but doesn't
  protect `lamps: oil for`.
- **A subheading that lacks pages isn't flagged if its main heading twin has subheadings.**
  `birds / →puffins, 3 / puffins, 3, 9, 40 / →diet, 10` gets no query. README.md gives no exception.
- **In a run-in paragraph, `. See` takes in the subheadings after it.** `fog, 3; bells. See sirens;
  horns, 5; lights, 9` makes references of `horns, 5` and `lights, 9`. They're flagged.
- **Folding by hand loses a page that stayed in a name with no query,** as in `bells 12, 14`, which
  README.md gives, or `bells, A12, 14`. Only Changes shows it.
- **Two limits in README.md change a correct index with no query.** `See Paris, Texas` is printed as
  `See Paris; Texas` if only those two exist, and `Malcolm X` is filed before `Malcolm Island`.
- **Some HTML loses its subheadings.** Nested lists, and paragraphs that are indented by `margin`
  and not `margin-left`, come out as main headings if the plain copy has no indents. I saw this with
  HTML written by hand, and not through the page.
