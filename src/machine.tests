// A simulated machine, on which tests run whole games, side by side.
import extra/tui
import server/scenarios { HostProcess, start_command, wait }
import ./main

pub fn on_machine(files: [(Str, [u8])] = [], scene: fn()) {
  all_files = files + [("/home/ann/.profile", "".bytes)]
  scenarios.run(main.main, autostart: false, settings: ["HOME=/home/ann"], files: all_files, scene)
}

pub fn open_game(arguments: Str = "") -> HostProcess {
  game = start_command(arguments, has_terminal: true)
  wait(1s)
  game
}

pub fn screen(game: HostProcess) -> Text {
  var pane = tui.Pane.new(80, 24, 0)
  _ = pane.push(game.terminal_output().bytes)
  pane.frame(0).text()
}

pub fn press(game: HostProcess, keys: Str, then_wait: Duration = 100ms) {
  game.type_text(keys)
  wait(then_wait)
}
