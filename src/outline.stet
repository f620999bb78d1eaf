// Says which section each sentence of a document is in.

pub const subject = "subject"
pub const body = "body"
pub const quoted = "quoted"
pub const signature = "signature"

// `starts` has the first sentence of each section after the first, and the last section has no end.
// So a name is kept once, however many sentences it has.
pub type Outline { pub readonly names: List<Text>, starts: List<Size> }
  claim @names.size == @starts.size + 1
  claim every j, later in @starts {
    every i in 0..j { @starts[i] <= later }
  }

// Returns the outline of a document that's all body.
pub fn Outline.new() -> Outline {
  claim every sentence: Size { result.section_of(sentence) == body }

  Outline { names: [body], starts: [] }
}

pub spec fn Outline.last_start(self) -> Size { @starts.last() else 0 }

// Puts the sentences from `start` on in a new section.
pub fn Outline.begin(edit self, name: Str, start: Size) {
  proved require @last_start() <= start
  claim @last_start() == start
  claim every sentence: Size {
    @section_of(sentence) == if sentence < start { (old self).section_of(sentence) } else { name }
  }

  @names.push(name)
  @starts.push(start)
}

// Returns the position in `names` of a sentence's section.
pub fn Outline.number_of(self, sentence: Size) -> Size {
  @starts.partition_point(start => start <= sentence)
}

pub fn Outline.section_of(self, sentence: Size) -> Str { @names[@number_of(sentence)] }
