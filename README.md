# Back of the Book Index

A page for checking a book's index. It keeps the entries in order, joins overlapping ranges, flags
what would mislead a reader, and proposes cuts if the index runs long. It has no server, and saves
your work in the browser. It's written in Stet, whose pages are experimental, and it has only been
tried in Chromium.

    stet run --watch    # serves it at http://127.0.0.1:8080, and needs Node 22.15 or later
    stet test           # the page tests need Chromium
    stet prove
    stet release        # writes the site to site/dist

## Using it

It opens on a sample that has faults planted in it.

1. **Paste an index,** and check the preview. Subheadings can be indented, dashed or run in, but
   `--` isn't a subheading's dash. Pages can be written as `xii`, `123-5`, `*45*` (italic), `**45**`
   (bold), `45f`, `45n3` or `plate 2`.
   **Before the first page** says whether a comma or a space follows each name. It shows a guess
   until you choose, and Changes reads the pasted text in the same way.
2. **Pick an entry** to rename, nest, merge, promote, fold or divide it, or drag it onto another.
3. **Work through the Queries:** circular references, ones that lead nowhere or by a detour, topics
   filed twice with different pages, long strings, odd page numbers, pages out of order and empty
   headings. Most have a button that settles them, and *stet* lets one stand.
4. **Under Length,** say how many lines are allowed. Take the proposed folds, or keep a subheading
   and get another proposal.
5. **Proof** shows the lines that are counted, and **Changes** shows what you've done. **Export**
   gives text or RTF. Undo keeps the last 200 steps, and each *stet* is one. A reload or a change in
   another tab empties it.

## Indented or run in

House style's **Layout** is Indented or Run in. Proof, the line counts, the cuts and the exports
follow it, and nothing else does. It's saved with the style, and pasting never changes it. While an
indented index runs over, Length says how many lines it would take run in, if that's fewer.

- Run in, a heading and its subheadings make one paragraph: `lamps, 3; gas, 6 (see also coal); oil,
  4. See also towers`. If the heading has no pages, a colon follows it.
- A heading is run in only if none of its subheadings has subheadings. Otherwise it has its own
  line, and each subheading goes by the same rule.
- The layout never changes what the index says. So a heading stays indented if its paragraph, pasted
  back with Comma, would be read differently from its indented lines. Proof lists these, with why.
- Each cut says what it saves alone, which is at least a line. "Fold all of these" says what they
  save together, and a cut is left out if the others save as much without it.

## Main headings with a capital

House style's **Main headings** is As typed or Capitalized. It's saved with the style, and pasting
never changes it. The capitals show in Proof's lines, the copied text and both downloads. Everything
else shows names as typed, and the order is the same, so As typed gives back just the text you had.

- A main heading that begins with a small Latin letter, accented or not, gets a capital there.
  Opening quotation marks, brackets, italics and bold are passed over. Subheadings get none.
- A name is left as typed if its first word has a capital or a digit, as `eBay` and `p53` do, or if
  the capital would spell it exactly like another main heading, as with `china` and `China`. Italics
  are part of the spelling, so `*nature*` gets its capital beside `Nature`.
- A reference spells its main heading as that heading is printed, even if the subheading after it is
  missing: `See Fuel: oil`. If the index has no such main heading, the reference keeps its wording.
- The layout, the line counts and the cuts go by what's printed. So `france` stays indented above
  `Paris, 4`, since `France: Paris, 4` would be read as one name.

## The rules, and what's proved

These are proved for any index, **as it was read.** Reading pasted text is only tested. So a page
that was taken for part of a name can be lost with that name. The rules about a reference cover just
the heading that it was read as naming, and a general one keeps nothing from being cut unless it
says "under". REVIEWS.md has examples.

A *move* is a rename, nest, promotion, merge or fold. The code is in site/src/rules.

| Rule | Where |
|-|-|
| Folding, merging, renaming, nesting, promoting, dividing and cutting leave exactly the same pages cited, each with its mark. | `Draft.refiled`, `Draft.merged`, `divide`, `make_cuts` |
| After a move, a heading has the pages of the headings that went there, and no others. Subheadings go with their heading, and one that you kept from the cuts stays kept. | `Move.apply`, `Draft.refiled` |
| A move invents no heading, apart from any that's needed above the new place. The old heading is gone, unless another takes its place or you leave a reference there. | `Draft.refiled`, `Draft.merged` |
| A cross-reference follows a renamed or moved heading, unless its two ends have become one entry. If its target existed, it still does. None is invented. | `Draft.refiled`, `Draft.merged` |
| **Fold into parent** and **Merge into…** are refused just when the heading's name seems to hold pages and you haven't let that query stand. That goes by whether the index now cites a page from 1000 up. Which names seem to is only tested. | `Draft.merged`, `Index.is_long_book` |
| Saving an entry's card replaces that entry's pages alone, and a new name is a move as above. | `Draft.revised` |
| Adding pages, and adding, removing or repointing a reference, change no other page or reference. Deleting takes a heading and those below it, and changes no other entry. | `Draft.with_added`, `Draft.repointed`, `Draft.without` |
| Dividing hands the chosen pages to the one subheading. It changes no reference, and no other heading or its pages. | `divide` |
| An Out of order query goes with its entry through a rename, move, merge, fold or cut. Dividing, adding pages and changing a reference leave it alone. Saving a card takes away that entry's own, and only if the pages differ. Raising it when the index is read, and listing it, are only tested. | `Draft.refiled`, `Draft.merged`, `make_cuts`, `Draft.revised`, `divide`, `Draft.with_added`, `Draft.repointed` |
| No proposed cut takes a heading that an entry points to, that you kept, that has subheadings or references, that has no pages, or whose name has a digit anywhere after a comma. Nor does it take one whose name or last word reads as a page, or whose name seems to hold one, but that reading is only tested. | `propose` |
| No cut, proposed or made, takes a subheading that a general *See under* points to. Telling which references are of that kind, and splitting a name into words, are only tested. | `propose`, `make_cuts` |
| A cut removes its subheadings and no others, gives each one's pages to its own parent, and changes no reference. It skips one only if, since it was proposed, that subheading has gone, is now pointed to, or has gained subheadings or references. | `make_cuts`, `fresh_cuts_are_all_made` |
| Each proposed cut says that it saves at least one line. That it does is only tested. | `propose` |
| In either layout, each entry is laid out once, in the outline's order. Indented, nothing is run in. No entry that has subheadings is run into another's paragraph, and no paragraph that's found to be misread is run in. Finding those is only tested. So is the rule that every other heading runs in all of its own subheadings, and no others. | `arrange` |
| As typed changes no entry. Capitalized changes only the names of main headings, in their own entries and in references, and no page or order. A name that's due a capital gets it, unless another main heading is typed or printed that way. Which names are due one, and which letter it is, are only tested. | `arrange`, `Capitals.new`, `Capitals.printed` |
| A reference spells its main heading just as that heading's own entry does, and one whose main heading isn't in the index keeps its wording. No two main headings are given the same spelling. | `capitals_mislead_nobody` |
| "No longer cited anywhere" has exactly the pages that were read from the pasted text and are now uncited. | `Audit.new` |
| No two ranges of an entry that have the same mark overlap. | `Pages` |
| Putting the outline in order adds, drops and rewords no heading, page or reference. | `outline` |
| Putting notes and tables in order loses, repeats and rewords no page, and leaves none after a higher one of its page or chapter. Telling which marks are of one series, and comparing their numbers, is only tested. | `in_printed_order` |
| Reading a locator, joining pages and running them together never make a range of tables or figures that are numbered by chapter. Telling which are, and printing them as typed, is only tested. | `parse_range`, `Pages.of`, `Pages.add_all`, `Pages.closed_up` |

**The proofs stop** at those functions, before the index is turned into text, and they don't show
that a function always finishes. The prover can't read the page's state, so site/src/edits.stet has
no claims, and leaves each change of the index to one of the rules above. The compiler checks that
no handler calls the index's own editing methods instead (site/src/app.stet). That an entry exists
when it's saved, divided or repointed is checked at run time.

**The rest is only tested:**

- reading pasted text, printing and exporting, and that both layouts say the same;
- the alphabetical order, where general references go, and which heading is above which;
- finding the queries;
- that cuts are found at all, are shown under the right parent, are each needed, save the lines that
  they say, and spare what a broken reference may mean;
- Undo and saving, and that each button gives the right headings to the right rule and draws its
  result.

These are the main tests:

- Made-up indexes, with real names and in several publishers' styles, are read and compared with
  what was typed, both as plain text and as a word processor's. Their maker shares no code with the
  reader. They keep clear of the lines that can be read in two ways (see Limits).
- They're then edited, cut and exported beside a plain model, with and without capitals. Two such
  sessions of edits are played through the page's own buttons.
- Both layouts of those indexes, and of others with names that are chosen to be misread, are pasted
  back and compared. Their cuts are made, one at a time and together, and the lines counted again.
- The page reads a paragraph back before it runs it in, unless all its entries are ordinary ones,
  which can only be misread in three ways. Jumbled entries test that shortcut against the reader.
- Titles with a comma or a full stop inside each kind of closing mark are read, edited and read back
  from both layouts. Pages in tags and styles that are nested at random are compared with how they'd
  be shown. Pages of a long book, in any order, have to outlast a fold unless it's refused.
- Entries that are broken among their pages are compared with the same entries unbroken.
- The outline, the proof and both exports have to agree on the order, and a test reads all four
  back.

**Reading is also checked at run time.** Changes goes through the pasted text and the printed index
for numbers, without the reader, and lists those that are only in one of them. So it sees a page
that was dropped or made up in reading, and one that was taken for part of a name, once that name is
gone. It lists a year from a name too, and any number that you added. It ignores marks and entries,
so it misses a number that's still somewhere else in the index, and one that was wrongly taken for a
page. It doesn't see roman numerals in capitals, such as `XII`. That search is only tested.

## What the brief left open

- Only ranges that share a page are joined. `12, 13` is two mentions and `12–13` is one discussion,
  so the entry's card offers to run them together. An illustration never joins the text around it.
- `45f` is a figure on page 45, and not "45 and the next page".
- The notes on a page go by their numbers, after the plain page and a bare `n`. A run such as
  `nn3–4` goes by its first. Each is written as it was typed.
- After table, figure, fig., map, plate or pl., two numbers joined by a hyphen or a full stop name
  one thing. It's printed as typed, joins only its exact double, and gets no query. Those with the
  same word go by their first number, and then their second. With an en dash, or after "plates",
  it's a range.
- `334nn14,16` and `50 (figs. 2, 3)` are one locator each. A list of notes goes on while its numbers
  rise and stay below the page's. `plates 3, 4` and `[45, 47]` give their mark to each number, and
  every plain number after `plates 3` is a plate.
- In formatted text, a page or a name is italic or bold only if its tags and their own styles show
  it so. An inner tag can turn either off again. A weight from 600 up is bold, and bold is only kept
  on a page. Word's `mso-bidi-` styles change nothing.
- A comma just inside closing quotation marks, single or double, curly or straight, is the comma
  before the first page, with Comma or Space. It isn't part of the name, so `“To Autumn,” 50` and
  `“To Autumn”, 52` are one heading. The entry is printed as it was typed, or with the comma inside
  if it was typed both ways. Where no page follows, as in a reference, there's no comma. Folding or
  merging an entry into one with another name doesn't move that one's comma. A card shows the comma
  with the name, where you can type it or take it out.
- A comma just inside closing italics or bold is read likewise, after a name or a page, and is
  printed after them: `*Titanic*, 12`. A full stop just inside any of these marks needs no second
  one before a reference, as in `“To Autumn.” See Keats` and `*12ff.* See also Keats`.
- An asterisk that ends a word or has no partner, as in `45*` or `A* search`, stands for itself.
- A subheading that ends in a semicolon only goes on if the next line is deeper and has no dash.
- A line that ends in a comma, or in a range's dash, goes on if the next line begins with a page,
  whatever follows that page. So breaking an entry there doesn't change how it's read.
- A reference in brackets may come before the pages, as in `oil (see also fuel), 3`.
- A reference reads *See* if its entry has no pages or subheadings, and otherwise *See also*,
  however it was typed. *See under* becomes a reference to the subheading, unless it's general.
- A reference that begins "specific", "individual" or "names of", perhaps after "and", "under" or
  "and under", is general, unless the index has that heading, or had its main heading when it was
  pasted. It isn't flagged, and keeps its wording. General references are printed after the others,
  and one with "and" comes last. *See under* covers its whole list, so `cost. See under towers; and
  specific fuels` is printed as `cost. See towers: cost; and under specific fuels`.
- While an entry has a general reference with "under", no cut takes a subheading whose name has that
  entry's own name in it as whole words, whatever their case, italics or punctuation. Length lists
  those subheadings, and you can still fold one by hand.
- In both orders, a main heading is filed without an opening "The". A subheading is filed without
  any of these that open it: a, an, and, as, at, by, for, from, in, of, on, the, to, versus, vs and
  with. But a word in italics or quotation marks always counts, unless it's the title's opening The,
  A or An. So `*As You Like It*` goes under A, `on *In Memoriam*` under I and `*The Waves*` under W.
- Two entries that both have pages may refer to each other. That isn't a circle.
- A topic is filed twice if two entries have the same words, apart from order, small words and
  the usual English plurals, or if a subheading is also a main heading. Synonyms aren't found, nor
  are plurals such as "mice". Signs count, here and in a reference, so `C++` isn't `C`. It misses
  a subheading that begins or ends with a small word, such as `vitamin A`, and one that only lacks
  pages of a main heading that has subheadings.
- A string is long at seven page numbers, and a line holds 40 characters. House style changes both.
  Lines are counted by characters in the chosen layout, so a typesetter's count may differ.
- Cuts take the subheadings with the fewest pages first, and leave a long string only as a last
  resort. You can still fold a heading that's pointed to by hand, and its references follow. A
  reference that leads nowhere protects each subheading that it may mean: one that's spelled nearly
  the same, has its name, is its parent, or has the same parent and a longer or shorter name.
- Pages are sorted, but an entry gets an Out of order query if, as it was pasted, a page starts
  lower than the one before it. Only plain pages and notes in digits count. The query shows all the
  entry's pages in their pasted order, and stays until you save different pages on that card, delete
  the entry or let it stand. If two such entries are merged, both queries stay.
- A name gets an Odd pages query if a comma in it is followed by something like a page below 1000.
  While the index cites any page from 1000 up, that goes for numbers up to 2100, which the reader
  may have taken for years. A range that reaches 1000 counts as such a page, and a plate doesn't.
- A heading can't be folded or merged while the Odd pages query about its name is open. Mend the
  name, or let the query stand. Saving a new name is never refused for this, nor is nesting or
  promoting, which keep the name.
- A query that you let stand comes back if one of its headings is renamed or moved.

## Limits

- Some lines can be read in two ways. `Great Storm, 1703` is taken to end in a year, unless the
  index shows that the book is that long, and `Charlemagne, 742–814` is taken to end in pages. A
  line that was broken in the middle of a name is read as two entries. A year at the start of a
  line is joined to a comma above it, as a page would be, so `films,` runs on into `2001: A Space
  Odyssey` unless the title is in italics.
- Comma or Space holds for the whole index. The guess is Space if most lines seem to have no comma
  before their first page, which is wrong for a short index of names such as `Apollo 11`. With
  Space, `army of 12,500` cites two pages, and `fog plate 2` is read as `water table 2` is. With
  Comma, a name keeps a number such as `12,500`, and so `Apollo 11,145` is a name too, unless some
  line is typed like `fog,3`. A page that's written `1,234` is read as two. These may get no query.
- `table 12-13` is one table, even if tables 12 to 13 were meant. With Space, so is the end of
  `water table 12-13`, unless it has an en dash or a comma. The word has to come each time, so the
  end of `table 12-3, 12-5` is read as pages. These get no query. `fig. 3-4a` and `fig. 4.2–4.5` are
  kept as typed, with an Odd pages query. `fig. 0.1` and `table A-1` stay in the heading's name.
- Out of order can't see a slip or a date that happens to be in order, as in `Alfred, 45, 849–899`,
  or one in an italic, bold, roman or otherwise marked page. It doesn't compare two lines that have
  the same heading, or look at what's typed on a card. A draft that was saved without the query
  only gets it when it's pasted again.
- With no comma at the end of the line above, `30, 41` can't be told from `707, 45` under `Boeing`.
  So a subheading whose whole name reads as a page or a range, in digits and starting below 1000,
  stays a subheading. With or without a mark, it gets an Odd pages query, and is never proposed as a
  cut, even if you let the query stand. Changes doesn't count its name as a page.
- A roman numeral from I to XXXIX, in capitals, is filed as its number in both orders. It has to
  follow a word and a space, with no comma between, and be followed by a space, a comma or the end
  of the name. Italics make no difference. So `Naipaul, V. S.`, `chest X-ray` and `vitamin C` are
  filed by their letters, but `Malcolm X` is filed as a ten, and `The X Files` among the numbers.
- A title or a name with no italics or quotation marks can't be told from other words. As
  subheadings, `As You Like It` is filed under Y, and `An Lushan` under L. A foreign title's
  article counts, which puts `*La Bohème*` under L.
- What can't be read as pages stays in the heading's name. If you let its query stand and then fold
  or merge the entry, those pages go with the name. Even in a long book, a number from 1000 to 2100
  stays there if a lower page follows, as in `bells, 1200, 1300, *45*`, so `Great Storm, 1703, 45`
  is queried too. If no entry cites a page from 1000 up, neither is queried, and folding by hand
  loses the numbers. Nor is there a query for a subheading that's just `1200`, with no comma.
- With no comma, `bells 12, 14` is like `Apollo 11, 14`. So a subheading is never proposed as a cut
  if its name ends in a page or a range, in digits and starting below 1000, with or without a mark.
  It gets no query, and folding it by hand loses the 12. `bells xii` and `bells 1200` may be cut.
- A pasted reference finds the one heading that has its words, whatever their case or punctuation.
  It may leave out a gloss, so `See mercury` finds `Mercury (planet)`. One to a deleted `“Ode”` is
  flagged, but reads back from the export as pointing to `‘Ode’`.
- `See Paris, Texas` is read as two references, with no query, if there's no such heading but there
  are `Paris` and `Texas`.
- A general *See under* for `cost` keeps `cost of` under any heading, since the page can't tell
  which are lighthouses. It doesn't keep `costs` or `price`, and folding the last `cost` by hand
  raises no query. A draft that was saved without the "under" keeps nothing until it's pasted again.
- A full stop inside a title's marks stays in its name, as that of `“Acme Inc.”` has to. So
  `“Ode.”` and `“Ode”` are two headings, and the first is printed as `“Ode.”, 5` if it's given a
  page. A comma stays in the name too if more of the name follows, as in `“Ode,” 1819`.
- Three kinds of title are only told from other text by the comma inside their closing mark, and may
  not read back from an export that prints them without it. One in single quotation marks is split
  at a semicolon, and perhaps a colon, since its closing mark looks like an apostrophe. One that has
  the word "see" and no pages is read as a reference. And one that ends in a comma and a number, as
  `*Psalm, 23*` does, may lose that number to its pages.
- What's typed on a card but not saved goes when the entry moves or another is picked. Text in the
  paste dialog goes with Cancel or Use the sample. A browser that's killed may lose its last minute
  of saves.
- A draft that was misread stays so until it's pasted again. Changes reads the pasted text afresh,
  so it lists a `table 12-3` that was saved as a range as no longer cited.
- Pages that you retype on a card are all read again, and there `12nn3, 13` is two notes on page 12.
- Italics and indents from a word processor are tested on HTML in the style of Word's and Google
  Docs', written by hand, and not with those programs. Bold italics are kept as italics, and
  underlining is lost. Style sheets are ignored, so a page that only a class sets upright inside
  italics is still marked, and one that only a class sets in italics isn't.
- Capitalized knows no other names that should stay small, so `de Gaulle` and `t-test` are printed
  as `De Gaulle` and `T-test`. A reference that leads nowhere has its main heading before its first
  colon, so `See fuel oil` and `See fuel, oil` get no capital from `fuel`.
- A line is *loose* if it may join the next, by ending in a comma, a semicolon, a dash or "see", or
  may be read as part of the one above, by beginning with a dash or "see". Run in, no cut is
  proposed under its main heading or the one on either side, since a fold there could change the
  layout of another. If those entries would be misread together, they all stay indented, and Proof
  lists them.
- Run in, two folds that would only save a line together aren't proposed if they have different
  parents. In a very large index, the search only checks now and then how a long paragraph is read
  and counted, so it may fold a little more than it has to, or stop short. Its figures are exact.
- Length draws at most 100 cuts, and stops once they've shown 500 subheadings. The rest are marked
  in the outline, and "Fold all of these" takes them too.
- With 4,000 entries, a change took 0.2 to 0.9 seconds in either layout, with every possible cut
  proposed. It took up to 1.1 if every heading had a subheading that must be read back, such as one
  with a colon. The browser's storage has room for roughly three times that many, and an entry
  that's out of order takes about twice the room.

## Stet's parts

The page uses the starter's look, icons, uploads, tree_view, code_view, diff_view, undo, dialog,
toasts, tabs, menus, tooltips, shortcuts and combobox. It leaves out these:

- **sortable,** since the alphabet sets the order, and tree_view does the dragging.
- **data_table,** since the queries and cuts are sentences with buttons, and have no columns.
- **panes,** since the three columns have to restack on a narrow screen, where panes would scroll.
- **MultiSelect** for dividing pages, since they should all be in view, to be picked without typing.
