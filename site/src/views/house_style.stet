import icons { Icon }
import widgets/menus { Popover }
import ../desk
import ../rules/locators { Elision }
import ../rules/style { Casing, Layout, Style }

pub view HouseStyle() {
  <Popover class="ghost" aria-label="House style" popup_label="Style settings">
    view label() {
      <Icon name={icons.sliders_horizontal}/><span class="wide-only">"House style"</span>
    }
    <div class="stack">
      <label>
        "Layout"
        <select
          value={desk.style.layout}
          on.change={desk.set_style(Style { ..desk.style, layout: value })}
        >
          for layout in Layout.all { <option value={layout.name}>{layout.label}</option> }
        </select>
      </label>
      <label>
        "Main headings"
        <select
          value={desk.style.main_headings}
          on.change={desk.set_style(Style { ..desk.style, main_headings: value })}
        >
          for casing in Casing.all { <option value={casing.name}>{casing.label}</option> }
        </select>
      </label>
      <label>
        "Page ranges"
        <select
          value={desk.style.elision}
          on.change={desk.set_style(Style { ..desk.style, elision: value })}
        >
          for elision in Elision.all { <option value={elision.name}>{elision.label}</option> }
        </select>
      </label>
      <label>
        "Characters in a line"
        <input
          type="number"
          min="20"
          max="200"
          value={desk.style.column_width}
          on.change={desk.set_style(Style { ..desk.style, column_width: value })}
        />
      </label>
      <label>
        "Most page numbers in an entry"
        <input
          type="number"
          min="1"
          max="99"
          value={desk.style.longest_string}
          on.change={desk.set_style(Style { ..desk.style, longest_string: value })}
        />
      </label>
    </div>
  </Popover>
}
