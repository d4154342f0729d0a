// What an apprenticeship program asks for. Requirements and kinds of work are known by their
// positions in a Program's lists.
import ./hours { Hours }

pub data Requirement { name: Text, hours: Hours }

pub data Kind {
  name: Text,
  counts_toward: List<Size>,
  // The most that one apprentice may be credited for this kind, under all requirements together.
  cap: Hours? = none,
}

pub data Program { requirements: List<Requirement>, kinds: List<Kind> }

pub fn Program.qualifies(self, kind: Size, requirement: Size) -> Bool {
  @kinds[kind].counts_toward.has(requirement)
}

pub fn Program.required_hours(self) -> Size { @requirements.sum(requirement => requirement.hours) }
