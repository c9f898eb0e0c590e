// A save holds only a seed and the moves, so any change to the morning's heap, the bag, the
// shoppers or the rolling turns the days that people have saved into other days. The answers here
// were recorded from the first version of the game. If one of them fails, don't record it again:
// undo the change, or add a case to Rules, and replay older days by the old ones.
import crc
import random
import ./diary { Diary }
import ./game { Game, Turn, Rules }
import ./goals
import ./room { Kind }
import ./samples { diary_of }
import ./spot { Spot }
import ./stall { Stall }

// Each move is four digits: the crate's slot, and then the column, the row and the layer.
pub data OldSave { stall: Text, seed: Int, moves: Text }

pub const barrow_day = OldSave {
  stall: "barrow",
  seed: 8,
  moves: """
    1111 0011 2002 0230 2121 0012 1002 0201 1330 0002 0320 1221 0211 0002 2112 1102 2112 0003
    """,
}

pub const square_day = OldSave {
  stall: "square",
  seed: 731904265,
  moves: """
    2430 1330 1221 1340 1112 0321 1002 0321 0240 0340 1231 1440 2331 2131 0222 0222 2122 2031
    2311 2202 0022 0202 2222 1012 0013 0222 2212 2113 2003 2103 2013 2113 2004
    """,
}

pub const arcade_day = OldSave {
  stall: "arcade",
  seed: 999999999,
  moves: """
    0032 0440 0350 2241 0331 0003 0321 0450 1003 1222 1212 0341 1103 0341 0122 1013
    0113 0530 1132 2232 2123 2103 0421 0013 1004 1023 0540 0431 0550 1441 0332 1014
    0003 0004 2421 2322 2332 0223 0411 0312 1004 1213 1114 1302 1203 1004 0104 1005
    """,
}

// What the browser held after this many turns. It's written out by hand, so that it doesn't follow
// a change to the diary's type.
pub fn OldSave.text(self, turns: Int = Int.max_value()) -> Text {
  var moves = List<Text>()
  for word in @moves.words() {
    at = "\{\"column\":{word[1..2]},\"row\":{word[2..3]},\"layer\":{word[3..4]}}"
    if moves.size < turns { moves.push("\{\"slot\":{word[0..1]},\"at\":{at}}") }
  }

  "\{\"stall\":\"{@stall}\",\"seed\":{@seed},\"moves\":[{moves.join(",")}],\"bests\":[]}"
}

// The same, as it's written now that a save names its rules.
pub fn OldSave.text_with_rules(self, rules: Str, turns: Int = Int.max_value()) -> Text {
  @text(turns: turns).replace(`"moves"`, "\"rules\":\"{rules}\",\"moves\"")
}

table letter(kind: Kind) -> Str {
  :hall     => "h"
  :bedroom  => "B"
  :lookout  => "L"
  :pantry   => "P"
  :playroom => "Y"
  :parlor   => "R"
  :kitchen  => "K"
}

// A line for each layer, from the tray up, with a word for each row.
fn village(game: Game) -> List<Text> {
  List.filled_by(game.heap.side, layer => {
    width = game.heap.side - layer
    List
      .filled_by(width, row => {
        List
          .filled_by(width, column => letter(game.heap.rooms[Spot(column, row, layer)].kind))
          .join("")
      })
      .join(" ")
  })
}

fn opened(save: OldSave) -> Diary { diary_of(save.text()) }

fn sales(game: Game) -> Text { game.sold.map(room => letter(room.kind)).join("") }

test "an old save on the barrow comes back as the same day" {
  game = opened(barrow_day).replay()
  expect village(game) == ["hhLh hhhY hBLB hPBP", "YYL PBY BPB", "LL BP", "B"]
  expect (sales(game), game.cheer()) == ("hhhhh", 157)
}

test "an old save in the square comes back as the same day" {
  game = opened(square_day).replay()
  expect village(game)
    == ["hhhhh hhhhh hhhhB hhhRY hBPPL", "Bhhh hhhY hLBR RBBL", "LhL RBB YPP", "LB LP", "B"]
  expect (sales(game), game.cheer()) == ("hPKhKYBBPB", 226)
}

test "an old save in the arcade comes back as the same day" {
  game = opened(arcade_day).replay()
  expect village(game) == [
    "hhhhhh hhhhhh hhhhhh hhhhhY hhhBBB hhPRYP",
    "LYhhh hhhhP hhhBR LhBPB hLRPB",
    "YLhR RhBP BBBR LRPB",
    "LBB YPL PBY",
    "BK LL",
    "Y",
  ]
  expect (sales(game), game.cheer()) == ("hhKhhKhhKhh", 425)
}

test "an old save keeps its stars" {
  diaries = [barrow_day, square_day, arcade_day].map(opened)
  expect diaries.map(it => goals.for_day(it.today.opening.morning()))
    == [[109, 133, 157], [158, 192, 226], [297, 361, 425]]
}

test "a save with a polish comes back as the same day" {
  polish = `{"slot":0,"at":{"column":1,"row":3,"layer":0},"is_polish":true}`
  turns = OldSave { ..barrow_day, moves: "2330 1230 0320" }.text_with_rules("polishing")
  game = diary_of(turns.replace(`"moves":[`, "\"moves\":[{polish},")).replay()
  expect (sales(game), game.cheer(), game.cloths) == ("P", 18, 1)
}

test "a save with a shine comes back as the same day" {
  shine = `{"slot":-1,"at":{"column":0,"row":0,"layer":0},"is_shine":true}`
  turns = OldSave { ..barrow_day, moves: "2330 1230 0320 0011" }.text_with_rules("polishing")
  game = diary_of(turns.replace(`"moves":[`, "\"moves\":[{shine},")).replay()
  expect (sales(game), game.cheer(), game.cloths, game.shopper?.turns_left) == ("h", 33, 1, 3)
}

// A checksum of every crate, shopper and preview in many days of random play, and of how each
// ended. It notices a change that's too rare to show in the three days above. It has its own random
// player, since the recorded answers depend on the order in which that one draws its numbers.
fn checksum_of_days(stall: Stall, rules: Rules, shines: Bool = false) -> u32 {
  var story = ""
  for seed in 0..40 {
    var game = Game(stall, seed, rules: rules), player = random.new(-seed)
    while not game.is_over() {
      if shines and player.below(4) == 0 and game.after_shine() is some(next) { game = next }
      for kind in game.crate { story.add(letter(kind)) }
      for at in game.chute() { story.add("{at.column}{at.row}{at.layer}") }
      dimples = game.heap.dimples()
      turn = Turn { slot: player.below(3), at: dimples[player.below(dimples.size)] }
      game = game.after_turn(turn) else panic("a dimple was refused")
    }

    story.add(village(game).join("") + sales(game))
  }

  crc.crc32(0, story)
}

test "forty days on each stall still play out as they first did, if nothing is polished" {
  rules = each(Rules.original, Rules.polishing)
  expect Stall.all.map(stall => checksum_of_days(stall, rules))
    == [1697850535, 3468279841, 352462531]
}

// These were recorded when shines were added.
test "forty days on each stall still play out as they first did with shines" {
  expect Stall.all.map(stall => checksum_of_days(stall, :polishing, shines: true))
    == [2739119766, 2616207478, 1564217737]
}
