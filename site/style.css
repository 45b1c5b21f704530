@import "stet/look";

/* The page is a proof on a desk: black type on cream paper, marked up in blue pencil and red ink. */
@palette { color: #27508f; gray: warm }

:root {
  --font-book: "Iowan Old Style", "Palatino Linotype", Palatino, Charter, Georgia, "Liberation Serif", serif;
  --font-size: 14px;
  --radius: 6px;
  --desk: light-dark(#efeadf, #181613);
  --paper: light-dark(#fffdf7, #24211c);
  --rule: light-dark(#ddd5c4, #3c372f);
  --red-ink: light-dark(#b3281e, #ff9488);
  --ochre: light-dark(#8a5a00, #e8b657);
}

body { background: var(--desk) }
h1, h2, h3, p, ul { margin: 0 }

.desk {
  display: grid;
  grid-template: auto minmax(0, 1fr) / minmax(0, 1fr);
  height: 100dvh;
  max-width: 110rem;
  margin-inline: auto;
}
.desk > main {
  display: grid;
  grid-template: minmax(0, 1fr) / 20.5rem minmax(0, 1fr) 19.5rem;
  gap: 1rem;
  padding: 0 1rem 1rem;
}

.masthead { display: flex; align-items: center; gap: 0.375rem; padding: 0.75rem 1rem }
.masthead h1 {
  display: flex;
  align-items: center;
  gap: 0.5rem;
  font: 600 1.5rem var(--font-book);
  white-space: nowrap;
}
.masthead h1 svg { color: var(--red-ink) }

/* The sheet in the middle */

.paper {
  container-type: inline-size;
  display: flex;
  flex-direction: column;
  min-width: 0;
  min-height: 0;
  background: var(--paper);
  border-radius: 3px;
  box-shadow: 0 0 0 1px var(--rule), 0 6px 20px #0000001a;
}
.paper > [role=tablist] { padding-inline: 1rem }
.paper > [role=tabpanel] {
  display: flex;
  flex: 1;
  flex-direction: column;
  min-height: 0;
  padding: 0;
}
.paper > footer {
  display: flex;
  justify-content: space-between;
  padding: 0.5rem 1rem;
  border-top: 1px solid var(--rule);
  color: var(--muted-foreground);
  font-size: 0.8rem;
}
.banner {
  padding: 0.375rem 1rem;
  background: color-mix(in srgb, var(--primary-text) 8%, transparent);
  font-size: 0.8125rem;
}
.tools { display: flex; flex-wrap: wrap; align-items: center; gap: 0.5rem; padding: 0.625rem 1rem }
.tools > input { flex: 1 1 8rem; width: auto; min-width: 0 }

.entries { flex: 1; min-height: 0 }
.entries [role=treeitem] { height: auto; min-height: 28px; padding-block: 2px }
.entries .entry { padding-left: 2rem; text-indent: -2rem }
.entry {
  flex: 1;
  min-width: 0;
  font: 1.0625rem/1.35 var(--font-book);
  white-space: normal;
  overflow-wrap: anywhere;
}
.entry .main { font-weight: 600 }
.entry .targets { color: var(--primary-text) }

.strip, .scale { flex: none; width: clamp(5rem, 22cqw, 16rem); margin-inline: 0.375rem 0.5rem }
.scale {
  display: flex;
  align-self: end;
  justify-content: space-between;
  margin-right: 1rem;
  color: var(--muted-foreground);
  font-size: 0.6875rem;
}
.strip {
  position: relative;
  height: 14px;
  background: linear-gradient(var(--rule), var(--rule)) center / 100% 1px no-repeat;
}
.strip span {
  position: absolute;
  inset-block: 4px;
  min-width: 2px;
  background: var(--primary-text);
  border-radius: 1px;
}
.strip .marked { inset-block: -1px 12px; min-width: 3px; background: var(--red-ink) }
.legend { display: flex; gap: 1rem }
.legend span::before {
  content: "";
  display: inline-block;
  width: 12px;
  height: 6px;
  margin-right: 0.375rem;
  background: var(--primary-text);
  vertical-align: middle;
}
.legend .marked::before { width: 4px; height: 4px; background: var(--red-ink) }
@container (width < 30rem) { .strip, .scale, .legend { display: none } }

.galley, .changes { flex: 1; min-height: 0; overflow: auto; padding: 1rem }
.changes { padding-top: 0 }
.audit { margin-bottom: 0.5rem; font-weight: 600 }
.misread { flex: none; padding: 0.625rem 1rem; border-bottom: 1px solid var(--rule) }
.misread h3 { color: var(--ochre) }
.misread ul { max-height: 8rem; overflow-y: auto; margin-top: 0.25rem; padding: 0; list-style: none }
.misread li { margin: 0; padding: 2px }
.misread .heading { margin-right: 0.625rem }
.column { margin-inline: auto; font: 1.0625rem/22px var(--font-book) }
.line { display: flex; white-space: pre }
.line small {
  flex: none;
  width: 3rem;
  padding-right: 1rem;
  color: var(--muted-foreground);
  font: 0.6875rem/22px var(--font-sans);
  text-align: end;
  user-select: none;
}
.overset { background: color-mix(in srgb, var(--red-ink) 7%, transparent); color: var(--red-ink) }
.first-overset { border-top: 2px dashed }

/* Slips in the margin */

.flag, .slip { --ink: var(--ochre) }
.fault { --ink: var(--red-ink) }
.cut { --ink: var(--primary-text) }
.flag {
  flex: none;
  padding: 0 0.5rem;
  border-radius: 1rem;
  background: color-mix(in srgb, var(--ink) 12%, transparent);
  color: var(--ink);
  font-size: 0.75rem;
  line-height: 1.6;
}

.margin { display: flex; flex-direction: column; min-height: 0 }
.margin > [role=tabpanel] { flex: 1; min-height: 0; overflow-y: auto; padding: 0.625rem 0 0 }
[role=tablist] { flex: none }
.slips { display: grid; gap: 0.5rem; outline: none }
.slip {
  display: grid;
  align-content: start;
  gap: 0.375rem;
  padding: 0.375rem 0.75rem 0.75rem;
  background: var(--paper);
  border: 1px solid var(--rule);
  border-radius: var(--radius);
}
.slip.current { border-color: var(--ink) }
.slip > header, .twin {
  display: flex;
  align-items: center;
  justify-content: space-between;
  gap: 0.5rem;
}
.slip > header { margin-bottom: -0.25rem }
.slip h3 { color: var(--ink) }
.slip > footer { display: flex; flex-wrap: wrap; gap: 0.25rem }
.slip > footer > button { height: auto; white-space: normal; text-align: start }
.slip .locators { font: 1rem var(--font-book) }
.route { color: var(--ink) }

/* A proofreader cancels a correction with this word and a row of dots. */
.stet {
  margin-right: -0.5rem;
  color: var(--muted-foreground);
  font: italic 1rem var(--font-book);
  text-decoration: underline dotted;
  text-underline-offset: 3px;
}

.gauge { gap: 0.625rem; padding-top: 0.75rem }
.gauge > header { margin: 0 }
.gauge strong { display: block; font: 600 2.25rem/1 var(--font-book) }
.gauge label { width: 6rem }
.gauge.fault .verdict { color: var(--red-ink) }
.bar {
  display: flex;
  height: 0.5rem;
  overflow: hidden;
  background: var(--rule);
  border-radius: 1rem;
}
.bar span { background: var(--primary-text); transition: width 0.3s }
.bar .over { background: var(--red-ink) }
.slip.offer { grid-template-columns: 1fr auto; align-items: center; padding-block: 0.5rem }
.slip.cut { padding-block: 0.5rem }
.cut ul { padding: 0 0 0 1rem }
.cut li { display: flex; align-items: center; justify-content: space-between }
.cut del {
  font: 1.0625rem var(--font-book);
  color: var(--muted-foreground);
  text-decoration-color: var(--red-ink);
}
.note { padding: 0.375rem 0.25rem; color: var(--muted-foreground) }

.all-clear {
  display: grid;
  justify-items: center;
  gap: 0.5rem;
  padding: 2rem 1rem;
  font: 1.125rem var(--font-book);
  text-align: center;
}
.all-clear svg { width: 2rem; height: 2rem; color: var(--success) }

/* The selected entry, on an index card */

.inspector { overflow-y: auto; outline: none }
.inspector h2 { font: 600 1.1875rem/1.25 var(--font-book); overflow-wrap: anywhere }

.welcome { display: grid; gap: 0.75rem; padding: 0.75rem 0.5rem; color: var(--muted-foreground) }
.welcome h2 { color: var(--foreground) }
.welcome ul {
  display: grid;
  gap: 0.875rem;
  margin: 0;
  padding: 1rem 0 0;
  border-top: 1px solid var(--rule);
}
.welcome li { display: flex; gap: 0.75rem }
.welcome svg { flex: none; margin-top: 0.2em; color: var(--primary-text) }

.index-card {
  background: var(--paper);
  border: 1px solid var(--rule);
  border-radius: var(--radius);
}
.index-card > * { padding: 0.75rem 0.875rem }
.index-card > :nth-child(n + 3) { border-top: 1px solid var(--rule) }
.index-card > header {
  display: flex;
  align-items: center;
  justify-content: space-between;
  border-bottom: 3px double var(--red-ink);
}
.entry-form { display: grid; gap: 0.625rem }
.entry-form input { font: 1rem var(--font-book) }
.hint { justify-self: start; font-size: 0.8125rem }
.actions { display: grid; grid-template-columns: 1fr 1fr; gap: 0.375rem }
.actions button { justify-content: start; padding-inline: 0.5rem; white-space: nowrap }

h3 {
  color: var(--muted-foreground);
  font-size: 0.6875rem;
  font-weight: 600;
  letter-spacing: 0.07em;
  text-transform: uppercase;
}
.heading {
  display: inline;
  font: 1rem/1.3 var(--font-book);
  text-align: start;
  white-space: normal;
  overflow-wrap: anywhere;
}
button.heading:not(:hover) {
  text-decoration-color: color-mix(in srgb, currentColor 30%, transparent);
}
s.heading { color: var(--red-ink) }
.references { display: grid }
.references ul { margin: 0; padding: 0 }
.references ul:has(li) { margin-bottom: 0.625rem }
.references li {
  display: flex;
  align-items: center;
  justify-content: space-between;
  min-height: 1.75rem;
}

/* Dialogs and notices */

dialog h2 { font: 600 1.375rem var(--font-book); overflow-wrap: anywhere }
dialog.titled h2 { margin: 0 2rem 0.75rem 0 }
dialog .close { position: absolute; inset: 1rem 1rem auto auto; margin: 0 }
.page-choices { display: flex; flex-wrap: wrap; gap: 0.375rem }
.page-choices button { font: 1rem var(--font-book) }
.picker { display: grid; gap: 0.625rem }
.picker [role=listbox] { height: 16rem; overflow-y: auto; font: 1rem var(--font-book) }
dialog.paste {
  width: min(62rem, 100vw - 2rem);
  max-width: none;
  --code-min-height: min(22rem, 45dvh);
  --code-max-height: var(--code-min-height);
}
.reading { margin-top: 0.75rem }
.halves {
  display: grid;
  grid-template-columns: repeat(auto-fit, minmax(min(18rem, 100%), 1fr));
  gap: 1rem;
  margin-block: 1rem;
}
.preview {
  max-height: var(--code-max-height);
  overflow: auto;
  padding: 0.75rem 1rem;
  background: var(--paper);
  border: 1px solid var(--rule);
}
.toasts { --toasts-inset: auto 1rem 1rem auto }

/* With less room, the card floats over the desk, and then the margin goes above the sheet. */

@media (width < 70rem) {
  .desk > main { grid-template-columns: 19rem minmax(0, 1fr) }
  .inspector {
    position: fixed;
    inset: auto auto 1rem 1rem;
    z-index: 2;
    width: 19rem;
    max-height: 75dvh;
    border-radius: var(--radius);
    box-shadow: 0 0 2rem #0005;
  }
  .inspector.idle { display: none }
}

@media (width < 46rem) {
  .masthead { gap: 0; padding: 0.5rem }
  .masthead h1 { font-size: 1.125rem }
  .masthead h1 svg { display: none }
  .masthead > button { padding-inline: 0.5rem }
  .tools > input { flex-basis: 100% }
  .tools { gap: 0.375rem 0; padding-inline: 0.5rem }
  .desk { height: auto }
  .desk > main { grid-template: auto 80dvh / minmax(0, 1fr); padding: 0 0.5rem 0.5rem }
  .desk > main:has(.index-card) { padding-bottom: 43dvh }
  .margin .slips:not(:has(.gauge)) {
    grid-auto-columns: minmax(17rem, 1fr);
    grid-auto-flow: column;
    overflow-x: auto;
  }
  .inspector { inset: auto 0 0; width: auto; max-height: 42dvh }
}
