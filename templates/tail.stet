// The end of a text that's written from back to front.

// There's room before `start`, so adding to the front doesn't move all the rest each time.
pub type Tail { buffer: Text = "", start: Size = 0 }
  claim @buffer.is_boundary(@start) and every byte in @buffer.bytes[..@start] { byte == ' ' }

pub fn Tail.new() -> Tail { Tail {} }

pub fn Tail.text(self) -> Str { @buffer[@start..] }

pub fn Tail.prepend(edit self, front: Str) {
  claim @text().bytes == front.bytes + (old self).text().bytes

  if front.size > @start {
    room = @buffer.size + front.size
    self = Tail { buffer: " ".repeat(room) + @text(), start: room }
  }

  @buffer.replace_range(@start - front.size, @start, front)
  @start -= front.size
}
