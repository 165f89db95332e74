// The rule that a clerk is building or a player is about to guess, which their browser keeps for
// each game. It's a secret, so signing out erases it.
import json { Json }
import storage
import ../../share/menu { Rule }
import ../../share/terms { WalkIns }

pub data Choice { rule: Rule, walk_ins: WalkIns = 0 }

pub Choice is Json

live by_code = storage.slot("unsent-rules", Map<Text, Choice>())

pub fn kept(code: Str) -> Choice? { copy @by_code.value.get(code) }

pub fn keep(code: Str, choice: Choice) {
  @by_code.change(all => { all[code] = choice })
}

pub fn forget(code: Str) {
  @by_code.change(all => { _ = all.swap_remove(code) })
}
