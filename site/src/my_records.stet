// The player's best scores in the 18 ears, which are the same in every tab.
import storage
import ./levels { Level }
import ./progress { Progress }
import ./rules/game { Game }

live saved = storage.slot("progress", Progress())
pub live progress = @saved.value

pub fn save_win(level: Level, won: Game) {
  proved require won.status() == :dry

  @saved.change(it => it.record_win(level, won))
}
