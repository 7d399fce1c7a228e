// Animates a routine in the terminal.
import screen_io { ScreenIo }
import terminal
import extra/term_ui as ui
import extra/tui
import ./motion { Juggler }
import ./picture
import ./routine { Routine }

const frames_per_second = 40

// In beats a minute.
const tempos: List<Int> = [30, 60, 90, 130, 180, 240, 320, 420]
const usual_tempo = 4

type Player {
  juggler: Juggler,
  phase: F64 = 0.0,           // how much of the beat has passed
  tempo: Size = usual_tempo,  // an index into tempos
  is_paused: Bool = false,
}

// If the input or the output isn't a terminal, this prints one still picture instead.
pub fn play(take routine: Routine) {
  var player = Player { juggler: Juggler.new(routine) }
  if not (Terminal.is_terminal(:input) and Terminal.is_terminal(:output)) {
    return print_still(player.juggler)
  }

  options = ui.Options { uses_mouse: false }
  (_, received) = terminal.full_screen(2s, screen => with ScreenIo = screen.io() {
    ui.run_without_undo(options, (edit provider) => with ui.View = edit provider { player.view() })
  })

  if received is some(signal) { Signals.exit_with_signal(signal) }
}

fn print_still(juggler: Juggler) {
  var frame = tui.Frame.new((48, 20))
  picture.draw(edit frame, juggler, 0.7)
  for line in frame.text().lines() { Console.print(line.trim_end()) }
}

fn Player.advance(edit self, beats: F64) {
  @phase += beats
  while @phase >= 1.0 {
    @phase -= 1.0
    @juggler.play_beat()
  }
}

fn Player.view(edit self) {
  if ui.is_pressed(:char(' '), help: if @is_paused { "play" } else { "pause" }) {
    @is_paused = not @is_paused
  }

  if ui.is_pressed(:right, help: "step") {
    @is_paused = true
    @advance(0.25)
  }

  if ui.is_pressed(:up, help: "faster") and @tempo + 1 < tempos.size { @tempo += 1 }
  if ui.is_pressed(:down, help: "slower") and @tempo > 0 { @tempo -= 1 }
  if ui.is_pressed(:char('q'), help: "quit") or ui.is_pressed(:escape) { ui.quit() }
  if not @is_paused and ui.every("frame", 1s / frames_per_second) {
    @advance(F64(tempos[@tempo]) / F64(60 * frames_per_second))
  }

  ui.canvas((edit frame) => picture.draw(edit frame, @juggler, @phase))
  ui.key_help()
}
