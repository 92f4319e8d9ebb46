import ./amendment { Amendment }
import ./passage { Number, Ordinal, Passage }
import ./record { Event, Record }
import ./treaty { Converted }

pub fn at(article: Ordinal, paragraph: Ordinal) -> Number { Number { article, paragraph } }

pub fn text(words: Str) -> Passage {
  Passage.parse(words) catch _ { panic("a test's text is valid") }
}

// The amendment as a step without `of`.
pub fn plainly(amendment: Amendment) -> Event { :propose(:amend(amendment), none) }

// Reads a record that has no `of` or `restore`, so that no Treaty is needed to convert its steps.
pub fn plain_steps(record: Str) -> List<Converted> {
  Record.parse(record).steps.map(step => match step.event {
    :propose(:amend(amendment), none) => :amend(amendment)
    :circulate(name) => :circulate(name)
    :receive(translation) => :receive(translation)
    else => panic("a test's record is plain")
  })
}
