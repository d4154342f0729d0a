// The parts that an apprentice's hours are divided into.
import ./program { Program }

pub type Section = requirement(Size) | unused | unsigned

pub fn all(program: Program) -> List<Section> {
  List.filled_by(program.requirements.size, at => Section.requirement(at)) + [:unused, :unsigned]
}

pub fn Section.title(self, program: Program) -> Text {
  match self {
    :requirement(at) => program.requirements[at].name
    :unused => "Unused hours"
    :unsigned => "Unsigned hours"
  }
}
