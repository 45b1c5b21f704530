// The index as it would be printed. These are the very lines that are counted.
import ../desk
import ../rules/misreading { explain }
import ../rules/typeset { set_column }
import ./words { HeadingLink, Spans, Words }

pub view Galley() {
  live lines = set_column(desk.paragraphs, desk.style)
  live allowed = desk.draft.allowance else @lines.size

  if not desk.arrangement.misread.is_empty() { <Misread/> }
  <div class="galley" tabindex="0" role="group" aria-label="Printed lines">
    <div class="column" style.width="{F64(desk.style.column_width) * 0.5 + 3.0}em">
      for at, line in @lines key at row_height 22 {
        <p class="line" class.overset={at >= @allowed} class.first-overset={at == @allowed}>
          <small>
            if at == 0 or (at + 1) % 5 == 0 { "{at + 1}" }
          </small>
          <span style.padding-left="{F64(line.indent) * 0.5}em"><Spans pieces={line.spans}/></span>
        </p>
      }
    </div>
  </div>
}

view Misread() {
  <section class="misread" aria-label="Headings that would be misread">
    <h3>"Left indented, since they'd be misread if run in"</h3>
    <ul>
      for paragraph in desk.arrangement.misread key paragraph.item.heading row_height 24 {
        <li>
          <HeadingLink heading={desk.arrangement.capitals.typed(paragraph.item.heading)}/>
          <span class="muted"><Words text={explain(paragraph, desk.style.elision)}/></span>
        </li>
      }
    </ul>
  </section>
}
