import ./books { make_up_book }
import ./emphasis { spans, without_emphasis }
import ./helpers { printed }
import ./reader { parse_index }

test "Word's italics, bold pages and index styles are kept" {
  plain = "ships, 4, 5, 9. See also Ark Royal\r\nmasts, 6\r\n"
  markup = `<style>p {}</style><p class=MsoIndex1><b>ships</b>, <b>4</b>, <i>5, 9. See also Ark Royal</i></p>`
    + `<p class=MsoIndex2>masts,&nbsp;6</p>`
  expect printed(parse_index(with_formatting(plain, markup)))
    == "ships, **4**, *5*, *9*. See also *Ark Royal*|  masts, 6"
}

test "styles and margins count too, and a hanging indent isn't a level" {
  markup = `<b style="font-weight:normal"><p style="margin-left:.5in;text-indent:-.5in">fog, 1</p>`
    + `<p style="margin-left: 12pt">bells, <span style="font-style:italic">2</span></p></b>`
  expect with_formatting("fog, 1\nbells, 2", markup) == "fog, 1\n  bells, *2*"
}

expect with_formatting("fog, 1", "") == "fog, 1"
expect with_formatting("fog, 1", "<i>haze, 1</i>") == "fog, 1"

fn from_word(markup: Str) -> Text {
  with_formatting(markup.replace("<i>", "").replace("</i>", ""), markup)
}

test "a title or a mark keeps its own punctuation, and is kept apart from a page" {
  expect from_word("<i>Pamela; or, Virtue</i>, 4") == "*Pamela; or, Virtue*, 4"
  expect from_word("fog, <i>4, pl. 3</i>") == "fog, *4*, *pl. 3*"
  expect from_word("<i>Titanic</i>  <i>4</i>, 5") == "*Titanic*  *4*, 5"
}

expect with_formatting("fog, 4", `fog, <span style="font-weight: bold">4</span>`) == "fog, **4**"

test "a made-up index is read as well from a word processor as from plain text" (seed: u64) {
  (text, model) = make_up_book(seed)
  var markup = spans(text)
    .map(span => match span.face {
      :plain => span.text
      :italic => "<i>{span.text}</i>"
      :bold => "<span style='font-weight:bold'>{span.text}</span>"
    })
    .join("")

  // A typist may leave the italics on from one thing to the next.
  if each(false, true) {
    for between in [", ", ",", ". ", "  "] { markup = markup.replace("</i>{between}<i>", between) }
    markup = markup.replace("See</i> <i>", "See ")
  }

  expect model.differences(parse_index(with_formatting(without_emphasis(text), markup))) == []
}

expect printed(parse_index(from_word("fog. <i>See</i> <i>also</i> haze"))) == "fog. See haze"
