// What one player has yet to be sent.

const max_size = 64 << 10  // A player who falls further behind than this is disconnected.
const too_slow = "You fell too far behind. Goodbye."

// If `is_last` is set, the player's connection ends once this has been sent.
pub type Outbox { pub readonly text: Text = "", pub readonly is_last: Bool = false }
  // It holds 64 KB, a newline and a goodbye. The figures are written out, so that a slip in
  // `max_size` doesn't move the limit too.
  claim @text.size <= if @is_last { 65_537 + 34 } else { 65_537 }

pub fn Outbox.new() -> Outbox { Outbox {} }

pub fn Outbox.add_line(edit self, line: Str) {
  // A line is only left out if the player is too far behind, and then they're told so.
  claim if old @is_last {
    identical(self, old self)
  } else if (old @text).size + line.size <= 65_536 {
    not @is_last and @text == old @text + line + "\n"
  } else {
    @is_last and @text == old @text + too_slow + "\n"
  }

  if @is_last { return }
  @is_last = @text.size + line.size > max_size
  @text.add(if @is_last { too_slow } else { line })
  @text.add("\n")
}

pub fn Outbox.close(edit self) {
  claim @is_last and @text == old @text

  @is_last = true
}
