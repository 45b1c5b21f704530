import icons { Icon }
import ./desk
import ./rules/alphabet { Alphabet }
import ./rules/style { Style }
import ./views/outline_tree { OutlineTree }

view Page() {
  <div class="desk">
    <header class="masthead">
      <h1><Icon name={icons.book_open_text}/>"Back of the Book"</h1>
    </header>
    <main>
      <section class="paper" aria-label="Index">
        <div class="tools">
          <div class="segmented" role="group" aria-label="Alphabetical order">
            for alphabet in Alphabet.all {
              <button
                aria-pressed={desk.style.alphabet == alphabet}
                on.click={desk.set_style(Style { ..desk.style, alphabet })}
              >
                {alphabet.label}
              </button>
            }
          </div>
        </div>
        <OutlineTree/>
        <footer>
          "{desk.items.size.with_noun("entry", "entries")} · {desk.line_count.with_noun("line", "lines")}"
        </footer>
      </section>
    </main>
  </div>
}
