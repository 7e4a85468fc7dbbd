test "each action is replaced in place" {
  template: Template = `Cel: {aim}, ogień: {fire}{fire}!`
  expect actions_in(template) == ["aim", "fire", "fire"]
  expect fill(template, ["1", "2", "3"]) == "Cel: 1, ogień: 23!"
}

test "a phrase is never read as a template" {
  expect fill(`{aim} {fire}`, [`{fire}`, "RT"]) == `{fire} RT`
}

test "a text with stray braces, no action or too many is refused" {
  text = each("", "Press X", `{fire`, `} {fire}`, `{fire}}`, `{{fire}`, `{}`, `{Fire}`, `{ fire }`)
  expect Template.of(text) is none
  expect Template.of(`{a}`.repeat(8)) is not none and Template.of(`{a}`.repeat(9)) is none
}

type Piece = open | close | action | words(Text)

test "filling a template with its own actions gives it back" (pieces: List<Piece>) {
  text = pieces
    .map(piece => match piece {
      :open => copy `{`
      :close => copy `}`
      :action => copy `{fire}`
      :words(words) => copy words
    })
    .join("")

  template = Template.of(text) else return
  expect fill(template, actions_in(template).map(action => `{` + action + `}`)) == text
}
