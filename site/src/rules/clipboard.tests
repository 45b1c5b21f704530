import random
import ./books { make_up_book, pick }
import ./emphasis { spans, without_emphasis }
import ./helpers { printed }
import ./reader { parse_index }

test "Word's italics, bold pages and index styles are kept" {
  plain = "ships, 4, 5, 9. See also Ark Royal\r\nmasts, 6\r\n"
  markup = `<style>p {}</style><p class=MsoIndex1><b>ships</b>, <b>4</b>, <i>5, 9. See also Ark Royal</i></p>`
    + `<p class=MsoIndex2>masts,&nbsp;6</p>`
  expect printed(parse_index(with_formatting(plain, markup)))
    == "ships, **4**, *5*, *9*. See also *Ark Royal*|  masts, 6"
}

test "styles and margins count too, and a hanging indent isn't a level" {
  markup = `<b style="font-weight:normal"><p style="margin-left:.5in;text-indent:-.5in">fog, 1</p>`
    + `<p style="margin-left: 12pt">bells, <span style="font-style:italic">2</span></p></b>`
  expect with_formatting("fog, 1\nbells, 2", markup) == "fog, 1\n  bells, *2*"
}

expect with_formatting("fog, 1", "") == "fog, 1"
expect with_formatting("fog, 1", "<i>haze, 1</i>") == "fog, 1"

fn from_word(markup: Str) -> Text {
  with_formatting(markup.replace("<i>", "").replace("</i>", ""), markup)
}

test "a title or a mark keeps its own punctuation, and is kept apart from a page" {
  expect from_word("<i>Pamela; or, Virtue</i>, 4") == "*Pamela; or, Virtue*, 4"
  expect from_word("fog, <i>4, pl. 3</i>") == "fog, *4*, *pl. 3*"
  expect from_word("<i>Titanic</i>  <i>4</i>, 5") == "*Titanic*  *4*, 5"
}

expect with_formatting("fog, 4", `fog, <span style="font-weight: bold">4</span>`) == "fog, **4**"

test "a made-up index is read as well from a word processor as from plain text" (seed: u64) {
  (text, model) = make_up_book(seed)
  var markup = spans(text)
    .map(span => match span.face {
      :plain => span.text
      :italic => "<i>{span.text}</i>"
      :bold => "<span style='font-weight:bold'>{span.text}</span>"
    })
    .join("")

  // A typist may leave the italics on from one thing to the next.
  if each(false, true) {
    for between in [", ", ",", ". ", "  "] { markup = markup.replace("</i>{between}<i>", between) }
    markup = markup.replace("See</i> <i>", "See ")
  }

  expect model.differences(parse_index(with_formatting(without_emphasis(text), markup))) == []
}

expect printed(parse_index(from_word("fog. <i>See</i> <i>also</i> haze"))) == "fog. See haze"

// Each tag or style is given with what it makes of italics and of bold, if it changes them.
const tags: List<(Text, Bool?, Bool?)> = [
  ("span", none, none),
  ("i", true, none),
  ("em", true, none),
  ("b", none, true),
  ("strong", none, true),
]

const styles: List<(Text, Bool?, Bool?)> = [
  ("font-style:italic", true, none),
  ("FONT-STYLE:\r\n  Italic", true, none),
  ("font-style: oblique 10deg", true, none),
  ("font-style:normal", false, none),
  ("font-style: initial", false, none),
  ("font-weight:bold", none, true),
  ("font-weight: 600", none, true),
  ("font-weight:700", none, true),
  ("font-weight:normal", none, false),
  ("font-weight: 400", none, false),
  ("font-weight: lighter", none, false),
  (`font:7.0pt "Times New Roman"`, false, false),
  ("font: 12px Gill Sans Bold Italic", false, false),
  ("font: italic 12px serif", true, false),
  ("font: normal 700 12px/14px serif", false, true),
  ("mso-bidi-font-style:italic", none, none),
  ("mso-bidi-font-style:normal", none, none),
  ("mso-bidi-font-weight:bold", none, none),
  ("mso-bidi-font-weight:700", none, none),
  ("mso-bidi-font-weight:normal", none, none),
  ("color:red", none, none),
]

// Types a page, with others in tags of their own after it. `shown` gets each page with its mark.
fn type_nested(
  edit rng: random.Rng,
  edit shown: List<Text>,
  outer: (Bool, Bool),
  depth: Int,
) -> Text {
  var (is_italic, is_bold) = outer
  tag = pick(edit rng, tags)
  chosen = List.filled_by(rng.below(3), _ => pick(edit rng, styles))
  for (_, italic, bold) in [copy tag] + chosen {
    is_italic = italic else is_italic
    is_bold = bold else is_bold
  }

  fence = if is_italic { "*" } else if is_bold { "**" } else { "" }
  var inside = ""
  for _ in 0..1 + rng.below(3) {
    if depth < 3 and rng.chance(0.5) {
      inside.add(type_nested(edit rng, edit shown, (is_italic, is_bold), depth + 1))
    } else {
      page = shown.size + 1
      shown.push("{fence}{page}{fence}")
      inside.add("{page}, ")
    }
  }

  "<{tag.0} style='{chosen.map(it => it.0).join(";")}'>{inside}</{tag.0}>"
}

test "each page is marked just as its tags and their styles show it" (seed: u64) {
  var rng = random.new(seed), shown = List<Text>()
  markup = "<p>fog, {type_nested(edit rng, edit shown, (false, false), 0)}</p>"
  meant = "fog, {shown.join(", ")}"
  expect printed(parse_index(with_formatting("{meant.replace("*", "")},", markup))) == meant
}

test "a style may be important, or go back to the face around it" {
  (markup, meant) = each(
    ("<i style='font-style:inherit'>4</i>", "4"),
    ("<b style='font:inherit'>4</b>", "4"),
    ("<b><i style='font-style:unset;font-weight:inherit'>4</i></b>", "**4**"),
    ("<i style='font-style:normal !important;font-style:italic'>4</i>", "4"),
    ("<b style='font-weight:normal;font-weight:bold!important'>4</b>", "**4**"),
  )
  expect with_formatting("fog, 4", "fog, {markup}") == "fog, {meant}"
}

expect with_formatting("Ark Royal, 4", "<i>Ark <span style='font-style:normal'>Royal, 4</span></i>")
  == "*Ark* Royal, 4"

expect with_formatting("a, 1\nb, 2", "<p style='font-style:italic'>a, 1<p>b, 2") == "*a*, *1*\nb, 2"

expect with_formatting(
  "fog, 1",
  "<p style='mso-para-margin-left:1.0gd;margin-left:12pt'>fog, 1</p>",
) == "  fog, 1"
