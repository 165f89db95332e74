// Putting a round's tickets in calling order. It reads the secret words and rule, so it gives
// nothing until all are in.
import ../share/calling { Ticket }
import ../share/words { Word }
import ./fair_play
import ./handed_in { has_all_tickets }
import ./state { State, unsealed }
import ./validity

// Returns the open round's tickets in calling order, once all of them are in.
pub fn queue_to_call(db: State, code: Str, walk_in_words: [Word]) -> List<Ticket>? {
  claim if result is not none {
    db.games.row(code) is some(game)
      and game.stage is :rounds
      and has_all_tickets(db, code, game, game.round())
  }

  // Nobody's ticket is left out, and nobody is called for a word that they didn't hand in.
  claim if result is some(queue) and db.games.row(code) is some(game) {
    every id in game.players {
      if unsealed(db.tickets.row((code, game.round(), id))) is some(word) {
        queue.has(Ticket { word, player_id: id })
      }
    }
  }

  claim if result is some(queue) and db.games.row(code) is some(game) {
    every ticket in queue {
      if ticket.player_id is some(id) {
        unsealed(db.tickets.row((code, game.round(), id))) == ticket.word
      }
    }
  }

  // It's in the order of this game's rule, and nobody is called twice.
  claim if result is some(queue)
      and db.games.row(code) is some(game)
      and validity.has_valid_players(game) {
    fair_play.is_fair(
      queue,
      db.secret_rules.row(code),
      db.tickets,
      code,
      game.round(),
      game.players,
    )
  }

  game = try db.games.get(code)
  if game.stage is not :rounds or not has_all_tickets(db, code, game, game.round()) { return none }
  tickets = game.players.filter_map(player_id => {
    Ticket { word: try unsealed(db.tickets.get((code, game.round(), player_id))), player_id }
  })

  walk_ins = walk_in_words.map(word => Ticket { word, player_id: none })

  // At no step does a player have more tickets than seats in the game.
  prove every id: Text {
    tickets.count(it => it.player_id == id) <= game.players.count(it => it == id)
  }

  prove every id: Text { walk_ins.count(it => it.player_id == id) == 0 }
  prove every id: Text {
    (tickets + walk_ins).count(it => it.player_id == id) <= game.players.count(it => it == id)
  }

  queue = calling.in_order(try unsealed(db.secret_rules.get(code)), tickets + walk_ins)
  prove every id: Text {
    queue.count(it => it.player_id == id) <= game.players.count(it => it == id)
  }

  prove every ticket in queue {
    every id: Text {
      if ticket.player_id == id and validity.has_valid_players(game) {
        game.players.has(id) and queue.count(it => it.player_id == id) <= 1
      }
    }
  }

  queue
}
