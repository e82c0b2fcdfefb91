// Counts of beats, patches, hits and races. At the fastest beat, one takes 20 million years to
// fill.

pub fn next(count: Size) -> Size {
  claim result == count + 1

  Size.of(count + 1) else is_full()
}

pub fn add(count: Size, more: Size) -> Size {
  claim result == count + more

  Size.of(count + more) else is_full()
}

// This is the only panic that a beat is allowed.
pub fn is_full() -> never { panic("a count has reached 2^56") }
