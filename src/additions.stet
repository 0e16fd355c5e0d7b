// Finds bytes that were added between a text and its end mark.
//
// Only half of a sample's copies are sent with a mark, and the rest of a record may happen to have
// a QZ. So a QZ that comes later is only taken for the mark if the other copies bear that out.
// That's a guess about one pipe. Which stage added the bytes, if any did, takes two pipes to tell.
import ./samples { Sample }
import ./tags { count_end_marks, find_end_mark, tag_at, tag_size, until_next_tag }

// Says of some gaps between a text and a QZ whether they're separators in one pipe.
pub type KnownGaps = Map<List<u8>, Bool>

pub spec fn are_true_of(known: KnownGaps, bytes: [u8]) -> Bool {
  every gap, answer in known { answer == is_separator(gap, bytes) }
}

// `copies` has the offset after each of the sample's tags. Returns one whose text is whole, but
// has had bytes added after it.
pub fn find(bytes: [u8], copies: [Size], sample: Sample, known: KnownGaps = Map()) -> Size? {
  proved require every at in copies { at + sample.text.size <= bytes.size }
  proved require are_true_of(known, bytes)
  claim if result is some(at) { copies.has(at) and is_lengthened(bytes, copies, at, sample) }
  claim if result is none {
    every at in copies { not is_lengthened(bytes, copies, at, sample) }
  }

  size = sample.text.size
  if 2 * copies.count(at => tags.has_end_mark_at(bytes, at + size)) >= copies.size { return none }
  fewest = try copies.map(at => marks_after(bytes, at + size)).min()
  copies.first_where(
    at => marks_after(bytes, at + size) > fewest and has_gap(bytes, at, sample, known)
  )
}

// Some of the sample's marks are out of place. This copy has a QZ that another lacks, and it
// doesn't come right after the text.
pub spec fn is_lengthened(bytes: [u8], copies: [Int], at: Int, sample: Sample) -> Bool {
  opaque

  size = sample.text.size
  bytes.size <= Size.max_items()
    and (every start in copies { 0 <= start <= bytes.size - size })
    and copies.has(at)
    and 2 * copies.count(start => tags.is_marked_at(bytes, start + size)) < copies.size
    and (any start in copies {
      marks_after(bytes, start + size) < marks_after(bytes, at + size)
    })
    and has_gap(bytes, at, sample, Map())
}

// How many copies of a text a pipe has, how many have a QZ right after them, and how many QZs there
// are in all from each one to the next tag.
pub data Marks { copies: Int, in_place: Int, total: Int }

pub fn Marks.of(bytes: [u8], copies: [Int], text_size: Size) -> Marks {
  require every at in copies { 0 <= at <= bytes.size }

  Marks {
    copies: copies.size,
    in_place: copies.count(at => tags.has_end_mark_at(bytes, at + text_size)),
    total: copies.sum(at => marks_after(bytes, at)),
  }
}

// Half of the copies are sent with a mark.
pub fn Marks.are_in_place(self) -> Bool { 2 * @in_place >= @copies }

// Whether a stage pushed the marks away from the text. If it lost a copy or a QZ, the QZs that are
// left may be no marks at all.
pub fn were_pushed(before: Marks, after: Marks) -> Bool {
  before.are_in_place()
    and not after.are_in_place()
    and after.copies >= before.copies
    and not were_lost(before, after)
}

// Whether there are fewer QZs for each copy than there were.
pub fn were_lost(before: Marks, after: Marks) -> Bool {
  after.total * before.copies < before.total * after.copies
}

pub spec fn marks_from(bytes: [u8], at: Int) -> Int {
  if 0 <= at <= bytes.size <= Size.max_items() { marks_after(bytes, at) } else { 0 }
}

fn marks_after(bytes: [u8], at: Size) -> Size {
  require at <= bytes.size
  claim never panics

  count_end_marks(until_next_tag(bytes, at))
}

// A name may exactly fill its line or its column, and then only its mark is pushed past the end.
// That excuses no single character, since no sound stage has so little room.
fn has_gap(bytes: [u8], at: Size, sample: Sample, known: KnownGaps) -> Bool {
  require at + sample.text.size <= bytes.size
  claim never panics

  gap = gap_at(bytes, at + sample.text.size)
  not gap.is_empty()
    and (sample.character() is not none or not (known.get(gap) else is_separator(gap, bytes)))
}

// Returns the bytes from `at` to a QZ, if there's one before the next tag.
pub fn gap_at(bytes: [u8], at: Size) -> [u8] {
  require at <= bytes.size
  claim never panics

  rest = until_next_tag(bytes, at)
  rest[..find_end_mark(rest) else 0]
}

// Whether `gap` ends a line, or is something that follows every tag in `bytes`.
pub fn is_separator(gap: [u8], bytes: [u8]) -> Bool {
  if gap.has('\n') { return true }
  for at in 0..bytes.size {
    if tag_at(bytes, at) is not none and not until_next_tag(bytes, at + tag_size).contains(gap) {
      return false
    }
  }

  true
}
