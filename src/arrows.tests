import server/scenarios { wait }
import ./game { Game }
import ./machine { on_machine, open_game, press, screen }

// Runs for half a second, and then sends these pieces with this long between them.
fn Game.running_with(pieces: [Str], gap: Duration) -> Game {
  var game = Game()
  game.press("d")
  game.wait(500ms)
  for index, piece in pieces {
    if index > 0 { game.wait(gap) }
    game.press(piece)
  }

  game
}

test "an arrow that comes late stops or jumps, and neither boosts nor turns the courier" {
  (letter, gap) = (each("B", "A"), each(80ms, 500ms))
  pieces = each("\x1b [{letter}", "\x1b[ {letter}", "\x1b [ {letter}")
  var game = Game.running_with(pieces.split(' ').list(), gap)
  courier = game.app.trip.courier
  expect game.screen().contains("24 sips") and courier.facing is :right
  expect (courier.is_running, courier.is_on_ground) == (letter == "A", letter == "B")
}

test "a capital B is one boost, alone or after Esc" {
  var game = Game.running_with(each("\x1b B", "B").split(' ').list(), 80ms)
  expect game.screen().contains("21 sips")
}

test "Down stops the courier in its other form and with Alt, but not with Shift or Ctrl" {
  (keys, is_stopped) =
    each(("\x1bOB", true), ("\x1b[1;3B", true), ("\x1b[1;2B", false), ("\x1b[1;5B", false))
  var game = Game.running_with([keys], 0ms)
  expect game.app.trip.courier.is_running != is_stopped and game.screen().contains("24 sips")
}

table letter_of(arrow: Arrow) -> Str {
  :up    => "A"
  :down  => "B"
  :right => "C"
  :left  => "D"
}

// Each is a little over a whole number of ticks, so that no key ties with one.
table Gap | time: Duration {
  instant | 100us
  short   | 25100us
  late    | 75100us
  long    | 1500100us
}

table Letter | text: Str {
  a          | "A"
  b          | "B"
  d          | "D"
  small_b    | "b"
  pause      | "p"
  stop       | "s"
}

// These do nothing, and a capital letter that follows one is still that letter.
table Stray    | pieces: Str {
  escape       | "\x1b"
  bracket      | "x ["
  broken_arrow | "\x1b [ x"
  broken_early | "\x1b x ["
  doubled      | "\x1b [ ["
}

type Typing = arrow(Arrow, Gap, Gap) | arrow_after_escape(Arrow, Gap) | letter(Stray?, Letter)
type Typings = List<Typing> where it.size <= 12

test "a game on a slow link plays just like one that gets each key whole" (typings: Typings)
    with scenarios {
  run_as_written()
  on_machine(() => {
    (slow, quick) = (open_game(), open_game())
    for game in [slow, quick] { game.resize(2, 2) }
    for typing in [:arrow(:right, :late, :late)] + typings {
      match typing {
        :arrow(arrow, first, second) => {
          press(slow, "\x1b", first.time)
          press(slow, "[", second.time)
          slow.type_text(letter_of(arrow))
          quick.type_text("\x1b[{letter_of(arrow)}")
        }
        :arrow_after_escape(arrow, gap) => {
          press(slow, "\x1b", gap.time)
          for game in [slow, quick] { game.type_text("\x1b[{letter_of(arrow)}") }
        }
        :letter(before, letter) => {
          if before is some(stray) {
            for piece in stray.pieces.split(' ') { press(slow, piece, Gap.late.time) }
          }

          for game in [slow, quick] { game.type_text(letter.text) }
        }
      }

      wait(Gap.late.time * 3)
    }

    for game in [slow, quick] { game.resize(80, 24) }
    wait(Gap.short.time)
    expect screen(slow) == screen(quick)
  })
}
