// The fields for an entry's name and pages, whether it's new or being revised.
import ../desk
import ../rules/heading { Heading }
import ../rules/locators { parse_pages, write_pages }
import ../rules/name { Name, tidy_name }
import ../rules/pages { Pages }

pub data Filled { name: Name, pages: Pages }

type TypedPages = valid(Pages) | invalid(piece: Text)

fn TypedPages.parse(text: Str) -> TypedPages {
  :valid(parse_pages(text) catch e { return :invalid(e.text) })
}

pub view EntryForm(parent: Heading?, name: Name, pages: Pages, button: Str, on.save: Filled) {
  var name_text = name.typed()
  var pages_text = write_pages(pages, :full)
  live new_name = Name.parse(tidy_name(@name_text))
  live heading = Heading.under(parent, @new_name.text)

  // Pages that weren't touched aren't read again, since "12nn3, 13" would come back as two notes.
  live is_retyped = @pages_text != write_pages(pages, :full)
  live typed = if @is_retyped { TypedPages.parse(@pages_text) } else { TypedPages.valid(pages) }
  live is_renamed = @new_name.text != name.text
  live is_changed = @new_name != name or @typed != :valid(pages)

  fn save() {
    :valid(cited) = copy @typed else return
    on.save(Filled { name: @new_name, pages: cited })
  }

  <form class="entry-form" on.submit={save()}>
    <label>"Heading" <input value={edit @name_text} autocomplete="off"/></label>
    if @is_renamed and desk.index.has(@heading) {
      <p class="hint warning">"That heading is already there, so the two will be merged."</p>
    }
    <label>
      "Pages"
      <input
        value={edit @pages_text}
        autocomplete="off"
        placeholder="such as 12, 30-34, *31*, 56f"
      />
    </label>
    match @typed {
      :invalid(piece) => <p class="hint danger">"“{piece}” isn't a page number."</p>
      :valid(cited) => if cited.closed_up() != cited {
        <button
          type="button"
          class="link hint"
          on.click={@pages_text = write_pages(cited.closed_up(), :full)}
        >
          "Run consecutive pages together"
        </button>
      }
    }
    <button
      class.primary={@is_changed}
      disabled={not @is_changed or @name_text.is_blank() or @typed is :invalid(_)}
    >
      {button}
    </button>
  </form>
}
