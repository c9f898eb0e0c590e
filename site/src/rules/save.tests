import ./samples { diary_of, text_of }

test "any save at all gives a game that can go on" (saved: SavedDiary) {
  game = saved.diary().replay()
  expect not game.is_sale_due() and game.is_over() == game.heap.dimples().is_empty()
}

test "the last day is saved after the records, and a save may leave out any field of its own" {
  last_day = `"last_day":{"stall":"square","seed":2,"rules":"original","moves":[]}`
  expect text_of(diary_of("\{{last_day}}"))
    == "\{\"stall\":\"barrow\",\"seed\":8,\"rules\":\"original\",\"moves\":[],\"bests\":[],{last_day}}"
}

test "a save can't be read if its last day lacks a stall, a seed or moves" {
  last_day =
    each(`{"seed":2,"moves":[]}`, `{"stall":"square","moves":[]}`, `{"stall":"square","seed":2}`)
  expect json.try_decode<SavedDiary>("\{\"last_day\":{last_day}}") is none
}
