// The lines of the words. A tune needs to know only how many syllables each one has.
import ./syllables { Syllable, split_syllables }

pub type LineSize = Size where it > 0

pub spec fn total(sizes: [LineSize]) -> Int { sizes.sum(it => Int(it)) }

// A typed line that has no syllable isn't counted.
pub fn line_sizes(syllables: [Syllable]) -> List<LineSize> {
  claim total(result) == syllables.size

  var sizes = List<LineSize>(), start = 0
  for at, syllable in syllables {
    invariant total(sizes) == start and start <= at and (at < syllables.size or start == at)

    if syllable.ends_line() or at + 1 == syllables.size {
      sizes.push(at + 1 - start)
      start = at + 1
    }
  }

  sizes
}

pub fn line_sizes_of(words: Str) -> List<LineSize> {
  claim total(result) <= Size.max_items()

  if words.is_blank() { [] } else { line_sizes(split_syllables(words)) }
}

// Gives a syllable's line, and how many syllables come before it there.
pub fn locate(sizes: [LineSize], syllable: Size) -> (Size, Size)? {
  claim match result {
    some((line, before)) =>
      line < sizes.size and before < sizes[line] and total(sizes[..line]) + before == syllable
    none => syllable >= total(sizes)
  }

  var offset = syllable
  for line, size in sizes {
    if offset < size { return (line, offset) }
    offset -= size
  }

  none
}

// A run of syllables.
pub data Span { start: Size, size: LineSize }

pub fn Span.has(self, syllable: Size) -> Bool { @start <= syllable < @start + @size }

// Gives none for a line that the words don't have.
pub fn span_of(sizes: [LineSize], line: Size) -> Span? {
  size = try sizes.get(line)
  Span { start: sizes[..line].sum(it => Int(it)), size }
}
