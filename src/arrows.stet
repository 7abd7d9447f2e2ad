// The arrow keys. A terminal sends each as Esc, [ and a capital letter. If those come more than
// 50 ms apart, term_ui reports them as separate keys, and this puts them back together.
import extra/term_ui as ui
import extra/tui { Event }

pub type Arrow = up | down | right | left

// How much of an arrow the latest keys make.
type Prefix = nothing | escape | escape_and_bracket

// term_ui keeps it as bytes between passes. `is Bytes` would make it one of the saved types.
fn read_prefix(bytes: [u8]) -> Prefix? { Prefix.all.get(try bytes.first()) }
fn write_prefix(prefix: Prefix, edit bytes: List<u8>) { bytes.push(u8(Int(prefix))) }

// Returns the arrow that has just been pressed, and keeps its letter from the rest of the view.
// Call this in every pass, since it has to see every key.
pub fn pressed() -> Arrow? {
  var arrow: Arrow? = none
  ui.with_state("arrows", "prefix", Prefix.nothing, read_prefix, write_prefix, (edit prefix) => {
    ui.intercept_keys(event => {
      arrow = prefix.arrow_ended_by(event)
      prefix = prefix.after(event)
      arrow is not none
    })
  })

  arrow
}

fn Prefix.after(self, event: Event) -> Prefix {
  match event {
    :key(:escape, :plain) => :escape
    :key(:char('['), :plain) if self is :escape => :escape_and_bracket
    // That's how the two are reported if they come together.
    :key(:char('['), :alt) => :escape_and_bracket
    else => :nothing
  }
}

fn Prefix.arrow_ended_by(self, event: Event) -> Arrow? {
  match event {
    :key(:char(letter), :plain) if self is :escape_and_bracket => match letter {
      'A' => :up
      'B' => :down
      'C' => :right
      'D' => :left
      else => none
    }
    // A stray Esc just before an arrow is reported as Alt.
    :key(:up, :plain | :alt) => :up
    :key(:down, :plain | :alt) => :down
    :key(:right, :plain | :alt) => :right
    :key(:left, :plain | :alt) => :left
    else => none
  }
}
