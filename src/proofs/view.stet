// Rule 15 as a player meets it. This is code only because it has to edit a game.
part of view

// If I leave a scrap from any of its bits, and come back by ↑ and ↓ alone, I'm on that bit.
pub fn glancing_keeps_my_place(take app: App, keys: [Key], width: Size) -> Bool {
  proved require app.mode is :paused | :running
  proved require app.game.reader.at < app.game.selected_scrap().tape.size
  proved require every key in keys { key is :up | :down }

  claim result

  (index, bit) = (app.game.selected, app.game.reader.at)
  for key in keys {
    invariant app.mode is :paused | :running
    invariant bit == min(app.game.aim, app.game.dealt.scraps[index].tape.size - 1)
    invariant app.game.selected != index or app.game.reader.at == bit

    _ = app.handle(:key(key, :plain), width)
  }

  app.game.selected != index or app.game.reader.at == bit
}
