// The family's word that two relatives never met.
import json { Json }
import ./person { Person }

// Which of the two comes first means nothing.
pub data Mark { one: Person, other: Person }
pub Mark is Json

pub spec fn are_marked(marks: [Mark], one: Person, other: Person) -> Bool {
  any mark in marks {
    (mark.one == one and mark.other == other) or (mark.one == other and mark.other == one)
  }
}

pub fn never_met(marks: [Mark], one: Person, other: Person) -> Bool {
  claim result == are_marked(marks, one, other)

  marks.any(mark => mark.is_between(one, other))
}

pub fn Mark.is_between(self, one: Person, other: Person) -> Bool {
  (@one == one and @other == other) or (@one == other and @other == one)
}

pub fn Mark.has(self, person: Person) -> Bool { @one == person or @other == person }

pub fn Mark.corrected(self, before: Person, after: Person) -> Mark {
  Mark {
    one: if @one == before { after } else { @one },
    other: if @other == before { after } else { @other },
  }
}
