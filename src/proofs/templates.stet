// Why splitting a template at each { gives the same answers as reading it from left to right.
part of templates

// What follows each {, as far as the next one.
spec fn pieces(text: [u8]) -> List<List<u8>> {
  inside = text.cut('{').1 else return []
  inside.parts('{')
}

spec fn are_closed(text: [u8]) -> Bool {
  every piece in pieces(text) { piece.has('}') }
}

spec fn spliced(rest: [[u8]], phrases: [[u8]]) -> List<u8> {
  if rest.is_empty() or phrases.is_empty() { return [] }
  phrases[0] + after_slot(rest[0]) + spliced(rest[1..], phrases[1..])
}

proof fn first_piece(text: [u8], inside: [u8]) {
  require text.cut('{').1 == some(inside), are_closed(text)

  claim pieces(text) == [inside.cut('{').0] + pieces(after_slot(inside))
  claim inside.cut('{').0.cut('}').0 == inside.cut('}').0
  claim after_slot(inside.cut('{').0) == after_slot(inside).cut('{').0
  claim are_closed(after_slot(inside))

  prove pieces(text)[0] == inside.cut('{').0
  prove inside.cut('{').0.has('}')
}

proof fn pieces_are_named(text: [u8]) {
  require are_closed(text)
  decreases text.size

  claim named_in(text).size == pieces(text).size
  claim every i in 0..pieces(text).size { named_in(text)[i] == pieces(text)[i].cut('}').0 }

  if text.cut('{').1 is some(inside) {
    first_piece(text, inside)
    pieces_are_named(after_slot(inside))
  }
}

proof fn pieces_are_filled(text: [u8], phrases: [[u8]]) {
  require are_closed(text), phrases.size == pieces(text).size
  decreases text.size

  claim filled_in(text, phrases) == text.cut('{').0 + spliced(pieces(text), phrases)

  if text.cut('{').1 is some(inside) {
    first_piece(text, inside)
    pieces_are_filled(after_slot(inside), phrases[1..])
  }
}
