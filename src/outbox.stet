// What one player has yet to be sent.

const max_size = 64 << 10  // A player who falls further behind than this is disconnected.
const too_slow = "You fell too far behind. Goodbye."

// If `is_last` is set, the player's connection ends once this has been sent.
pub type Outbox { pub readonly text: Text = "", pub readonly is_last: Bool = false }
  // It holds 64 KB, a newline and a goodbye. The figures are written out, so that a slip in
  // `max_size` doesn't move the limit too.
  claim @text.size <= if @is_last { 65_537 + 34 } else { 65_537 }

pub fn Outbox.new() -> Outbox { Outbox {} }

pub fn Outbox.add_line(edit self, line: Str) {
  claim @text == (old self).text_after(line) and @is_last == (old self).is_last_after(line)

  if @is_last { return }
  @is_last = @text.size + line.size > max_size
  @text.add(if @is_last { too_slow } else { line })
  @text.add("\n")
}

// A line is only left out if the player is too far behind, and then they're told so.
pub spec fn Outbox.text_after(self, line: [u8]) -> [u8] {
  if @is_last { return @text }
  @text.bytes + (if @is_last_after(line) { too_slow.bytes } else { line }) + "\n"
}

pub spec fn Outbox.is_last_after(self, line: [u8]) -> Bool {
  @is_last or @text.size + line.size > 65_536
}

pub fn Outbox.close(edit self) {
  claim @is_last and @text == old @text

  @is_last = true
}
