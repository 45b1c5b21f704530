# Back of the Book Index

This is a web page for a publisher's quality checker, who has to check a book's index before it's
printed. You paste in the index, and the page puts its entries in order, joins overlapping ranges of
pages and raises a query about anything that would mislead a reader. You can rename, nest and merge
entries, and their pages and cross-references follow. If the index runs long, the page proposes
subheadings to fold into their parents. It has no server, and it saves your work in the browser.

## Getting started

You need Stet, and Node 22.15 or later. Run this in the project's folder, and open
http://127.0.0.1:8080. Stet's pages are experimental, and this one has only been tried in Chromium.

    stet run --watch

The page opens on a sample that has faults planted in it. Press **Paste an index,** and paste these
five lines. The asterisks put page 31 in italics, as the mark of an illustration.

```
lamps, 10-14, 12-16
  wicks, 30, *31*
  oil, 20-22
fuel. See lamps: oil
lanterns. See lamp
```

1. The preview shows how the lines have been read. Press **Check 5 entries.**
2. There's one query, which says that `lanterns` sends readers to a heading that isn't in the index.
   Press **Point to “lamps”.**
3. Press **Length,** type `4` into **Lines allowed,** and press Enter. The page proposes to fold
   `wicks`. It leaves `oil` alone, since `fuel` points there.
4. Press **Fold all of these, and save 1 line.**
5. Press **Export,** and then **Copy as text.** You get this:

```
fuel. See lamps: oil
lamps, 10–16, 30, *31*
  oil, 20–22
lanterns. See lamps
```

To change an entry yourself, pick it in the outline. Its card lets you rename, nest, merge, promote,
fold or divide it, and you can also drag it onto another. **Proof** shows the printed lines that are
counted, and **Changes** shows what you've done. **Export** can also download text or RTF.

## What is proved, and what is only tested

Stet proves these rules for any index, once it has been read:

- Folding, merging, renaming, nesting, promoting, dividing and cutting leave exactly the same pages
  cited, each with its mark.
- A cross-reference follows a heading that's renamed or moved, unless its two ends become one entry.
- No proposed cut takes a heading that another entry points to.
- Putting the outline in order adds, drops and rewords no heading, page or reference.

Smaller rules are proved too. Each is marked **Proved** under its subject below, with the names of
the functions that have its claims. No rule without that mark is proved.

Above all, **reading pasted text is only tested.** So a page that was taken for part of a name can
be lost with that name, and the rules about a reference cover just the heading that it was read as
naming. Limits has examples. These are only tested too:

- The page prints and exports what the index holds, and both layouts say the same.
- The order is alphabetical, each heading is below its parent, and general references come last.
- Each query is raised when it should be.
- Cuts are found at all, are shown under the right parent, are each needed, save the lines that they
  say, and spare what a broken reference may mean.
- Undo and saving work, and each button gives the right headings to the right rule and draws its
  result.

The proofs stop before the index is turned into text, and they don't show that a function always
finishes.

## The rules

### Pasting

- Subheadings can be indented, dashed or run in, but `--` isn't a subheading's dash. A subheading
  that ends in a semicolon only goes on if the next line is deeper and has no dash.
- A line that ends in a comma, or in a range's dash, goes on if the next line begins with a page,
  whatever follows that page. So breaking an entry there doesn't change how it's read.
- **Before the first page** says whether a comma or a space follows each name, for the whole index.
  It shows a guess until you choose, and Changes reads the pasted text in the same way. The guess is
  Space if most lines seem to have no comma before their first page.
- In formatted text, a page or a name is italic or bold only if its tags and their own styles show
  it so. An inner tag can turn either off again. A weight from 600 up is bold, and bold is only kept
  on a page. Word's `mso-bidi-` styles change nothing.
- An asterisk that ends a word or has no partner, as in `45*` or `A* search`, stands for itself.

### Pages and their marks

- Pages can be written as `xii`, `123-5`, `*45*` (italic), `**45**` (bold), `45f`, `45n3` or
  `plate 2`. `45f` is a figure on page 45, and not "45 and the next page".
- Only ranges that share a page are joined. `12, 13` is two mentions and `12–13` is one discussion,
  so the entry's card offers to run them together. An illustration never joins the text around it.
  **Proved:** no two ranges of an entry that have the same mark overlap (`Pages`).
- `334nn14,16` and `50 (figs. 2, 3)` are one locator each. A list of notes goes on while its numbers
  rise and stay below the page's. `plates 3, 4` and `[45, 47]` give their mark to each number, and
  every plain number after `plates 3` is a plate.
- After table, figure, fig., map, plate or pl., two numbers joined by a hyphen or a full stop name
  one thing, which is numbered by chapter. It's printed as typed, joins only its exact double, and
  gets no query. With an en dash, or after "plates", it's a range. **Proved:** reading a locator,
  joining pages and running them together never make a range of these (`parse_range`, `Pages.of`,
  `Pages.add_all`, `Pages.closed_up`). Telling which they are is only tested.
- The notes on a page go by their numbers, after the plain page and a bare `n`. A run such as
  `nn3–4` goes by its first, and each is written as it was typed. Tables or figures that have the
  same word go by their chapter, and then their second number. **Proved:** putting these in order
  loses, repeats and rewords no page, and leaves none after a higher one of its page or chapter
  (`in_printed_order`). Telling which marks are of one series, and comparing their numbers, is only
  tested.

### A title's comma or full stop

- A comma just inside closing quotation marks, single or double, curly or straight, is the comma
  before the first page, with Comma or Space. It isn't part of the name, so `“To Autumn,” 50` and
  `“To Autumn”, 52` are one heading.
- The entry is printed as it was typed, or with the comma inside if it was typed both ways. Where no
  page follows, as in a reference, there's no comma. Folding or merging an entry into one with
  another name doesn't move that one's comma. A card shows the comma with the name, where you can
  type it or take it out.
- A comma just inside closing italics or bold is read likewise, after a name or a page, and is
  printed after them: `*Titanic*, 12`.
- A full stop just inside any of these marks needs no second one before a reference, as in
  `“To Autumn.” See Keats` and `*12ff.* See also Keats`.

### Alphabetical order

- The order is word by word or letter by letter, as you choose. **Proved:** putting the outline in
  order adds, drops and rewords no heading, page or reference (`outline`).
- In both orders, a main heading is filed without an opening "The". A subheading is filed without
  any of these small words that open it: a, an, and, as, at, by, for, from, in, of, on, the, to,
  versus, vs and with. But a word in italics or quotation marks always counts, unless it's the
  title's opening The, A or An. So `*As You Like It*` goes under A, `on *In Memoriam*` under I and
  `*The Waves*` under W.
- A roman numeral from I to XXXIX, in capitals, is filed as its number in both orders. It has to
  follow a word and a space, with no comma between, and be followed by a space, a comma or the end
  of the name. Italics make no difference. So `Naipaul, V. S.`, `chest X-ray` and `vitamin C` are
  filed by their letters.

### Cross-references

- A reference reads *See* if its entry has no pages or subheadings, and otherwise *See also*,
  however it was typed. One in brackets may come before the pages, as in `oil (see also fuel), 3`.
- A pasted reference finds the one heading that has its words, whatever their case or punctuation.
  It may leave out a gloss, so `See mercury` finds `Mercury (planet)`. Signs count, so `C++` isn't
  `C`.
- *See under* becomes a reference to the subheading, unless it's general.
- A reference that begins "specific", "individual" or "names of", perhaps after "and", "under" or
  "and under", is *general*, unless the index has that heading. It keeps its wording, and isn't
  flagged unless the index had its main heading when it was pasted.
- General references are printed after the others, and one with "and" comes last. *See under* covers
  its whole list, so `cost. See under towers; and specific fuels` is printed as `cost. See towers:
  cost; and under specific fuels`.

### Changing entries

A *move* is a rename, nest, promotion, merge or fold.

- **Proved:** moving, dividing and cutting leave exactly the same pages cited, each with its mark
  (`Draft.refiled`, `Draft.merged`, `divide`, `make_cuts`).
- **Proved:** after a move, a heading has the pages of the headings that went there, and no others.
  Subheadings go with their heading, and one that you kept from the cuts stays kept. A move invents
  no heading, apart from any that's needed above the new place. The old heading is gone, unless
  another takes its place or you leave a reference there (`Move.apply`, `Draft.refiled`,
  `Draft.merged`).
- **Proved:** a cross-reference follows a moved heading, unless its two ends have become one entry.
  If its target existed, it still does. None is invented (`Draft.refiled`, `Draft.merged`).
- **Proved:** saving an entry's card replaces that entry's pages alone, and a new name is a move
  (`Draft.revised`).
- **Proved:** adding pages, and adding, removing or repointing a reference, change no other page or
  reference. Deleting takes a heading and those below it, and changes no other entry
  (`Draft.with_added`, `Draft.repointed`, `Draft.without`).
- **Proved:** dividing hands the chosen pages to the one subheading. It changes no reference, and no
  other heading or its pages (`divide`).
- Undo keeps the last 200 steps, and each *stet* is one. A reload or a change in another tab empties
  it.

### Queries

The page queries circular references, ones that lead nowhere or by a detour, topics that are filed
twice with different pages, long strings, odd page numbers, pages out of order and empty headings.
Most queries have a button that settles them, and *stet* lets one stand. One that stands comes back
if one of its headings is renamed or moved.

- Two entries that both have pages may refer to each other. That isn't a circle.
- A topic is filed twice if two entries have the same words, apart from order, small words and the
  usual English plurals, or if a subheading is also a main heading. Signs count here too. The query
  misses a subheading that begins or ends with a small word, such as `vitamin A`, and one that only
  lacks pages of a main heading that has subheadings. It finds no synonyms, nor plurals like "mice".
- A string is long at seven page numbers. House style changes that.
- Pages are sorted, but an entry gets an Out of order query if, as it was pasted, a page starts
  lower than the one before it. Only plain pages and notes in digits count. The query shows all the
  entry's pages in their pasted order, and stays until you save different pages on that card, delete
  the entry or let it stand.
- **Proved:** an Out of order query goes with its entry through a move or a cut, so both stay if two
  such entries are merged. Dividing, adding pages and changing a reference leave it alone. Saving a
  card takes away that entry's own, and only if the pages differ (`Draft.refiled`, `Draft.merged`,
  `make_cuts`, `Draft.revised`, `divide`, `Draft.with_added`, `Draft.repointed`).

### Names that may hide a page

What can't be read as pages stays in the heading's name. A *low page* here is a page or a range in
digits that starts below 1000, with or without a mark.

- A name gets an Odd pages query if a comma in it is followed by something like a page below 1000.
  While the index cites any page from 1000 up, that goes for numbers up to 2100, which the reader
  may have taken for years. A range that reaches 1000 counts as such a page, and a plate doesn't.
- With no comma at the end of the line above, `30, 41` can't be told from `707, 45` under `Boeing`.
  So a subheading whose whole name reads as a low page stays a subheading, and gets that query too.
  Changes doesn't count its name as a page.
- **Proved:** Fold into parent and Merge into… are refused just when the heading's name seems to
  hold pages and you haven't let that query stand. That goes by whether the index now cites a page
  from 1000 up (`Draft.merged`, `Index.is_long_book`). Which names seem to is only tested.
- Saving a new name is never refused for this, so you can mend it. Nor is nesting or promoting,
  which keep the name.
- **Proved:** no proposed cut takes such a name, even if its query stands. Nor does it take one that
  has a digit anywhere after a comma, or whose last word reads as a low page (`propose`). Reading a
  word as a page is only tested. So `bells 12, 14` isn't cut, though it gets no query, since it's
  just like `Apollo 11, 14`.

### Length and cuts

Under Length, you say how many lines are allowed. You can take the proposed cuts, or keep a
subheading and get another proposal.

- A line holds 40 characters, which House style changes. Lines are counted by characters in the
  chosen layout, so a typesetter's count may differ.
- Cuts take the subheadings with the fewest pages first, and leave a long string only as a last
  resort.
- Each cut says what it saves alone. "Fold all of these" says what they save together, and a cut is
  left out if the others save as much without it. **Proved:** each says that it saves at least one
  line (`propose`). That it does is only tested.
- **Proved:** no proposed cut takes a heading that an entry points to, that you kept, that has
  subheadings or references, or that has no pages (`propose`).
- **Proved:** while an entry has a general reference with "under", no cut, proposed or made, takes a
  subheading whose name has that entry's own name in it (`propose`, `make_cuts`). That's as whole
  words, whatever their case, italics or punctuation. Telling which references are of that kind, and
  splitting a name into words, are only tested. A general one with no "under" keeps nothing.
- A reference that leads nowhere protects each subheading that it may mean: one that's spelled
  nearly the same, has its name, is its parent, or has the same parent and a longer or shorter name.
- Length lists the subheadings that references protect. You can still fold one by hand, and the
  references to it follow.
- **Proved:** a cut removes its subheadings and no others, gives each one's pages to its own parent,
  and changes no reference. It skips one only if, since it was proposed, that subheading has gone,
  is now pointed to, or has gained subheadings or references (`make_cuts`,
  `fresh_cuts_are_all_made`).

### Indented or run in

House style's **Layout** is Indented or Run in. Proof, the line counts, the cuts and the exports
follow it, and nothing else does. It's saved with the style, and pasting never changes it. While an
indented index runs over, Length says how many lines it would take run in, if that's fewer.

- Run in, a heading and its subheadings make one paragraph: `lamps, 3; gas, 6 (see also coal); oil,
  4. See also towers`. If the heading has no pages, a colon follows it.
- A heading is run in only if none of its subheadings has subheadings. Otherwise it has its own
  line, and each subheading goes by the same rule.
- The layout never changes what the index says. So a heading stays indented if its paragraph, pasted
  back with Comma, would be read differently from its indented lines. Proof lists these, with why.
- **Proved:** in either layout, each entry is laid out once, in the outline's order. Indented,
  nothing is run in. No entry that has subheadings is run into another's paragraph, and no paragraph
  that's found to be misread is run in (`arrange`). Finding those is only tested. So is the rule
  that every other heading runs in all of its own subheadings, and no others.

### Main headings with a capital

House style's **Main headings** is As typed or Capitalized. It's saved with the style, and pasting
never changes it. The capitals show in Proof's lines, the copied text and both downloads. Everything
else shows names as typed, so As typed gives back just the text you had.

- A main heading is due a capital if it begins with a small Latin letter, accented or not, and its
  first word has no capital or digit, as `eBay` and `p53` have. Opening quotation marks, brackets,
  italics and bold are passed over. Subheadings get none.
- **Proved:** As typed changes no entry. Capitalized changes only the names of main headings, in
  their own entries and in references, and no page or order. A name that's due a capital gets it,
  unless another main heading is typed or printed that way, as with `china` and `China` (`arrange`,
  `Capitals.new`, `Capitals.printed`). Which names are due one, and which letter it is, are only
  tested. Italics are part of the spelling, so `*nature*` gets its capital beside `Nature`.
- **Proved:** a reference spells its main heading just as that heading's own entry does, even if the
  subheading after it is missing: `See Fuel: oil`. One whose main heading isn't in the index keeps
  its wording. No two main headings are given the same spelling (`capitals_mislead_nobody`).
- The layout, the line counts and the cuts go by what's printed. So `france` stays indented above
  `Paris, 4`, since `France: Paris, 4` would be read as one name.

### Changes

- **Proved:** "No longer cited anywhere" has exactly the pages that were read from the pasted text
  and are now uncited (`Audit.new`).
- Changes also checks the reading as you work. It goes through the pasted text and the printed index
  for numbers, without the reader, and lists those that are only in one of them. So it sees a page
  that was dropped or made up in reading, and one that was taken for part of a name, once that name
  is gone. It lists a year from a name too, and any number that you added.
- That search ignores marks and entries, so it misses a number that's still somewhere else in the
  index, and one that was wrongly taken for a page. It doesn't see roman numerals in capitals, such
  as `XII`.

## Limits

In these examples, ` / ` is a new line, and `→` is an indent.

### Reading lines and levels

- A line that was broken in the middle of a name is read as two entries. A year at the start of a
  line is joined to a comma above it, as a page would be, so `films,` runs on into `2001: A Space
  Odyssey` unless the title is in italics.
- Any small difference in indent makes a level, with no query. The form feed that begins a page of
  text from a PDF makes that line a subheading, and `—bells / — horns` puts `horns` under `bells`.
  Entries that are indented under their dividing letters become subheadings of `A` and `B`.
- `keepers, 14: / →diet, 22; pay, 30` puts `pay` under `diet`.
- Run in, `. See` takes in the subheadings after it, so `fog, 3; bells. See sirens; horns, 5` makes
  a reference of `horns, 5`. That's flagged.
- Italics and indents from a word processor are tested on HTML in the style of Word's and Google
  Docs', written by hand, and not with those programs. Bold italics are kept as italics, and
  underlining is lost. Style sheets are ignored, so a class sets no indent, and turns italics
  neither on nor off.
- Other formatting is lost with no warning too. Nested lists, and indents by `margin` or in `em`,
  come out as main headings unless the plain copy has indents. One picture with `alt` text can cost
  the whole paste its italics.

### Reading names

- With no italics or double quotation marks, a title is split into a heading and a subheading at a
  semicolon, as in `Frankenstein; or, The Modern Prometheus`. So is one with a colon, if either
  part begins with anything but A to Z, as in `2001: A Space Odyssey`, `Écosse: A History` or
  `‘Hyperion: A Fragment’`. There's no query, and a cut may take the second part.
- A name that has the word "see" and no pages may be cut into a false reference, which is flagged.
  That happens to `See It Now`, `Canterbury, see of` and `*Things to See in Rome*`, and with Space
  to `Apostolic See 12`.
- `; (semicolon)` and `: (colon)` lose their signs, with no query. So do `* (asterisk)` and
  `- (minus sign)`, which are taken for subheadings.
- `Amazon.com. See retail` keeps both full stops in its name, and `Yahoo! See retail` gains one.
  `M*A*S*H` loses two asterisks to italics in Proof and the RTF.
- A full stop inside a title's marks stays in its name, as that of `“Acme Inc.”` has to. So
  `“Ode.”` and `“Ode”` are two headings, and the first is printed as `“Ode.”, 5` if it's given a
  page. A comma stays in the name too if more of the name follows, as in `“Ode,” 1819`.
- Three kinds of title are only told from other text by the comma inside their closing mark, and may
  not read back from an export that prints them without it. One in single quotation marks is split
  at a semicolon, and perhaps a colon, since its closing mark looks like an apostrophe. One that has
  the word "see" and no pages is read as a reference. And one that ends in a comma and a number, as
  `*Psalm, 23*` does, may lose that number to its pages.

### Reading pages

- `Great Storm, 1703` is taken to end in a year, unless the index shows that the book is that long,
  and `Charlemagne, 742–814` is taken to end in pages. One line such as `elections, 1992, 1996`
  makes the book seem long, and then `World War, 1939–1945` cites its dates.
- The guess of Space is wrong for a short index of names such as `Apollo 11`. With Space, `army of
  12,500` cites two pages, and `fog plate 2` is read as `water table 2` is. With Comma, a name keeps
  a number such as `12,500`, and so `Apollo 11,145` is a name too, unless some line is typed like
  `fog,3`. A page that's written `1,234` is read as two. These may get no query.
- `table 12-13` is one table, even if tables 12 to 13 were meant. With Space, so is the end of
  `water table 12-13`, unless it has an en dash or a comma. The word has to come each time, so the
  end of `table 12-3, 12-5` is read as pages. These get no query. `fig. 3-4a` and `fig. 4.2–4.5` are
  kept as typed, with an Odd pages query. `fig. 0.1` and `table A-1` stay in the heading's name.
- `45fig.` loses its full stop.
- Pages that you retype on a card are all read again, and there `12nn3, 13` is two notes on page 12.
- Out of order can't see a slip or a date that happens to be in order, as in `Alfred, 45, 849–899`,
  or one in an italic, bold, roman or otherwise marked page. It doesn't compare two lines that have
  the same heading, or look at what's typed on a card.

### Pages that stay in a name

- If you fold or merge an entry by hand, any pages in its name go with that name. That can happen
  once you let its query stand, or where there's no query, as in `bells 12, 14`, `bells, A12, 14`
  or `bells, XII, 14`. Changes lists the 12, but not the XII. `bells xii` and `bells 1200` may even
  be cut.
- With Comma, `“Who Goes There?” 45, 50` keeps 45 in its name, with no query.
- Even in a long book, a number from 1000 to 2100 stays in the name if a lower page follows, as in
  `bells, 1200, 1300, *45*`, so `Great Storm, 1703, 45` is queried too. If no entry cites a page
  from 1000 up, neither is queried. Nor is a subheading that's just `1200`, with no comma.

### References

- Finding a heading by its words can turn a broken reference into a wrong one, with no query, as
  when `See Turkey` finds `turkey`. One to a deleted `“Ode”` is flagged, but reads back from the
  export as pointing to `‘Ode’`.
- Under `birds`, `food. See feeding` is flagged, though `feeding` is its sibling.
- `See lamps, oil` is flagged, but doesn't keep `lamps: oil for` from being cut.
- `See Paris, Texas` is read as two references, with no query, if there's no such heading but there
  are `Paris` and `Texas`.
- A general *See under* for `cost` keeps `cost of` under any heading, since the page can't tell
  which are lighthouses. It doesn't keep `costs` or `price`, and folding the last `cost` by hand
  raises no query.

### Filing and capitals

- `Malcolm X` is filed as a ten, before `Malcolm Island`, and `The X Files` among the numbers.
- A title or a name with no italics or quotation marks can't be told from other words. As
  subheadings, `As You Like It` is filed under Y, `An Lushan` under L and `A. J.` under J. A foreign
  title's article counts, which puts `*La Bohème*` under L.
- Capitalized knows no other names that should stay small, so `de Gaulle` and `t-test` are printed
  as `De Gaulle` and `T-test`. A reference that leads nowhere has its main heading before its first
  colon, so `See fuel oil` and `See fuel, oil` get no capital from `fuel`.

### Cuts

- A line is *loose* if it may join the next, by ending in a comma, a semicolon, a dash or "see", or
  may be read as part of the one above, by beginning with a dash or "see". Run in, no cut is
  proposed under its main heading or the one on either side, since a fold there could change the
  layout of another. If those entries would be misread together, they all stay indented, and Proof
  lists them.
- Run in, two folds that would only save a line together aren't proposed if they have different
  parents. In a very large index, the search only checks now and then how a long paragraph is read
  and counted, so it may fold a little more than it has to, or stop short. Its figures are exact.
- Length draws at most 100 cuts, and stops once they've shown 500 subheadings. The rest are marked
  in the outline, and "Fold all of these" takes them too.

### Editing, saving and speed

- **Run consecutive pages together** also joins notes and figures, so `212n1, 213n1` becomes
  `212–13n1`. It can't be asked for the plain pages alone.
- With both `China` and `china` in the index, typing `china` in **Merge into…** and pressing Enter
  picks `China`.
- What's typed on a card but not saved goes when the entry moves or another is picked. Text in the
  paste dialog goes with Cancel or Use the sample. A browser that's killed may lose its last minute
  of saves.
- A saved draft stays as it was read until it's pasted again. So one that was saved without an Out
  of order query doesn't get it, and one that was saved without the "under" of a general reference
  keeps nothing from the cuts. Changes reads the pasted text afresh, so it lists a `table 12-3` that
  was saved as a range as no longer cited.
- With 4,000 entries, a change took 0.2 to 0.9 seconds in either layout, with every possible cut
  proposed. It took up to 1.1 if every heading had a subheading that must be read back, such as one
  with a colon. The browser's storage has room for roughly three times that many, and an entry
  that's out of order takes about twice the room.
- Changes is slower if there are many notes. While it was open, with three locators in ten being
  notes, an Undo took 1.9 seconds with 4,000 entries, and 5 with 10,000.

## Working on the code

    stet test       # the page tests need Chromium
    stet prove
    stet release    # writes the site to site/dist

The rules and their claims are in site/src/rules. The prover can't read the page's state, so
site/src/edits.stet has no claims, and leaves each change of the index to a proved rule. The
compiler checks that no handler calls the index's own editing methods instead (site/src/app.stet).
That an entry exists when it's saved, divided or repointed is checked at run time.

These are the main tests:

- Made-up indexes, with real names and in several publishers' styles, are read and compared with
  what was typed, both as plain text and as a word processor's. Their maker shares no code with the
  reader. They keep clear of the lines that can be read in two ways (see Limits).
- They're then edited, cut and exported beside a plain model, with and without capitals. Two such
  sessions of edits are played through the page's own buttons, and so is Getting started.
- Both layouts of those indexes, and of others with names that are chosen to be misread, are pasted
  back and compared. Their cuts are made, one at a time and together, and the lines counted again.
- The page reads a paragraph back before it runs it in, unless all its entries are ordinary ones,
  which can only be misread in three ways. Jumbled entries test that shortcut against the reader.
- Titles with a comma or a full stop inside each kind of closing mark are read, edited and read back
  from both layouts. Pages in tags and styles that are nested at random are compared with how they'd
  be shown. Pages of a long book, in any order, have to outlast a fold unless it's refused.
- Entries that are broken among their pages are compared with the same entries unbroken.
- The outline, the proof and both exports have to agree on the order, and a test reads all four
  back.

### Stet's parts

The page uses the starter's look, icons, uploads, tree_view, code_view, diff_view, undo, dialog,
toasts, tabs, menus, tooltips, shortcuts and combobox. It leaves out these:

- **sortable,** since the alphabet sets the order, and tree_view does the dragging.
- **data_table,** since the queries and cuts are sentences with buttons, and have no columns.
- **panes,** since the three columns have to restack on a narrow screen, where panes would scroll.
- **MultiSelect** for dividing pages, since they should all be in view, to be picked without typing.
