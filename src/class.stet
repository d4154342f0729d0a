// Everything that the screens show, worked out once when the files are read.
import time { Date }
import ./apprentice { Apprentice, Record }
import ./leads { Lead }
import ./program { Program }
import ./progress { Progress }
import ./spelling

pub data Member { person: Apprentice, progress: Progress }

pub type Class {
  pub readonly program: Program,
  pub readonly today: Date,
  // In order of name.
  pub readonly members: List<Member>,
  // The members' positions, by standing and then by due date.
  pub readonly by_urgency: List<Size>,
  // For each requirement, the employers that have offered its work.
  pub readonly leads: List<List<Lead>>,
}

pub fn Class.new(
  take program: Program,
  take apprentices: List<Apprentice>,
  take past: List<Record>,
  today: Date,
) -> Class {
  var placements = past
  for person in apprentices { placements.extend(person.records) }
  found = List.filled_by(program.requirements.size, at => leads.find(program, placements, at))

  apprentices.sort_by(person => spelling.key(person.name))
  var members = List<Member>()
  for person in take apprentices {
    members.push(Member { progress: progress.assess(program, person, today), person })
  }

  by_urgency = List
    .filled_by(members.size, at => Size(at))
    .sorted_by(at => (Int(members[at].progress.standing), members[at].person.due))
  Class { program, today, members, by_urgency, leads: found }
}
