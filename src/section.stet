// The headings that an apprentice's records are listed under.
import ./class { Member }
import ./program { Program }

pub type Section = requirement(Size) | unused | unsigned

pub fn all(program: Program) -> List<Section> {
  List.filled_by(program.requirements.size, at => Section.requirement(at)) + [:unused, :unsigned]
}

pub fn Section.title(self, program: Program) -> Text {
  match self {
    :requirement(at) => program.requirements[at].name
    :unused => "Unused hours"
    :unsigned => "Unsigned hours"
  }
}

// The requirement that this is, if the member is short of it.
pub fn Section.shortfall(self, member: Member) -> Size? {
  if self is :requirement(at) and member.progress.now.lacking[at] > 0 { at } else { none }
}

// The positions of the member's records that belong here. A requirement has all that qualify for
// it, so that the coordinator can see where the others went.
pub fn Section.records(self, program: Program, member: Member) -> List<Size> {
  var found = List<Size>()
  for at, record in member.person.records {
    belongs = match self {
      :requirement(requirement) => program.qualifies(record.work.kind, requirement)
      :unused => member.progress.now.unused[at] > 0
      :unsigned => not record.work.is_signed
    }

    if belongs { found.push(at) }
  }

  found
}
