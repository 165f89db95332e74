// A word on a paper ticket.
import ../../share/menu { Measure }
import ../../share/words { Word }

// A row of tickets, which wraps.
pub view TicketRow(children: view(), ...ol) {<ol class="tickets" ...>children()</ol>}

// The ticket is marked with its word's reading for each of `measures`.
pub view PaperTicket(
  word: Word,
  stub: Str,
  owner: Str = "",
  measures: [Measure],
  is_gold: Bool = false,
  is_walk_in: Bool = false,
) {
  <li class="ticket" class.gold={is_gold} class.walk-in={is_walk_in}>
    <span class="stub">{stub}</span>
    <div class="face">
      <span class="word">{word}</span>
      if not owner.is_empty() { <span class="owner">{owner}</span> }
      for measure in measures key measure {
        <span class="reading">"{measure.tag}: " <b>{measure.reading(word)}</b></span>
      }
    </div>
  </li>
}
