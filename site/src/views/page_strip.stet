// An entry's pages along a line that stands for the whole book. Marked pages stand out in red.
import ../desk
import ../rules/coverage { stretches }
import ../rules/pages { Pages }

pub view PageStrip(pages: Pages) {
  <span class="strip" aria-hidden="true">
    for at, stretch in stretches(pages, desk.book_length) key at {
      <span
        class.marked={stretch.is_marked}
        style.left="{stretch.start}%"
        style.width="{stretch.width}%"
      ></span>
    }
  </span>
}

pub view StripScale() {
  <p class="scale" aria-hidden="true"><span>"page 1"</span><span>{desk.book_length}</span></p>
}

pub view StripLegend() {
  <p class="legend" aria-hidden="true">
    <span>"text"</span><span class="marked">"illustration or other mark"</span>
  </p>
}
