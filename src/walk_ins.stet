// Walk-ins are tickets that belong to nobody. They lengthen a small group's queue.
import random
import ../share/terms
import ../share/words { Word }
import ./game { Game }
import ./state { State }

const stock_text = """
  abacus accordion acorn alibi apple aquarium assess balloon banjo biscuit blizzard bookkeeper bureau
  cab cactus canoe chalk coffee committee crumb daffodil deadline desk dodo dragon dusk
  earmuff echo eel elbow emu envelope fax ferry fiddle flamingo fog fossil
  gazebo geyser giraffe glyph goblin gum haiku halibut hammock hedgehog hippo hush
  iceberg idea igloo ink invoice ivy jackal jam jazz jigsaw jubilee jukebox
  kangaroo kayak kettle key kiosk knob ladder ledger lighthouse llama lollipop lynx
  macaroni mammoth marmalade memo menu moth napkin nectar newt nonsense noodle nut
  oasis oboe octopus onion overdue owl paperclip parallel pepper permit pizza plinth
  quartz queue quibble quill quiz quota raccoon radio receipt rhubarb rhythm rug
  safari scissors shelf ski stamp strength tattoo taxi teapot thimble tofu tulip
  udder ukulele umbrella unicorn urn utopia vacuum vanilla velvet vex violin vow
  waffle walrus waltz wig window wombat xenon xylophone yacht yak yellow yeti
  yogurt yolk zebra zest zigzag zinc zoo zucchini
  """

const stock: List<Word> =
  stock_text.words().list().map(it => words.parse(it) else panic("not a word"))

// Draws the words of the open round's walk-ins. Like a player's, none has been called before.
pub fn draw(db: State, code: Str, game: Game) -> List<Word> {
  handed_in = game.players.count(id => db.tickets.has((code, game.round(), id)))
  count = terms.walk_ins_for(handed_in, game.walk_ins, match_began_with_three_tickets(db, game))
  var dice = random.new(Random.below(Int.max_value()))
  dice.sample(stock.filter(word => not game.has_called(word)), count)
}

// Such a match gives a round of two tickets one more walk-in.
pub fn match_began_with_three_tickets(db: State, game: Game) -> Bool {
  game.match_code is some(code)
    and db.matches.get(code) is some(series)
    and series.began_with_three_tickets()
}
