// Everything that the screens show, worked out once when the files are read.
import time { Date }
import ./apprentice { Apprentice, Record }
import ./leads { Lead }
import ./placing
import ./program { Program }
import ./progress { Progress }
import ./rules
import ./spelling

pub data Member { person: Apprentice, progress: Progress }

pub type Class {
  pub readonly program: Program,
  // Whether any work could meet the program's requirements.
  pub readonly can_be_met: Bool,
  pub readonly today: Date,
  // In order of name.
  pub readonly members: List<Member>,
  // The members' positions, by standing and then by due date.
  pub readonly by_urgency: List<Size>,
  // For each requirement, the employers that have offered its work.
  pub readonly leads: List<List<Lead>>,
}
  // Each apprentice has her own progress.
  claim every member in @members {
    progress.can_assess(@program, member.person)
      and member.progress == progress.assess(@program, member.person, @today)
  }

  claim @can_be_met == rules.can_be_met(@program)

  // The order by urgency has each member exactly once, and nobody else.
  claim @by_urgency.size == @members.size and every at in @by_urgency { at < @members.size }
  claim every at in 0..@members.size { @by_urgency.count_of(at) == 1 }

pub fn Class.new(
  take program: Program,
  take apprentices: List<Apprentice>,
  take past: List<Record>,
  today: Date,
) -> Class {
  claim terminates
  claim result.program == old program and result.today == today

  // Each apprentice is a member exactly once, with all of her records.
  claim is_permutation(result.members.map(member => member.person), old apprentices)

  claim every at in 1..result.members.size {
    spelling.sort_key(result.members[at - 1].person.name)
      <= spelling.sort_key(result.members[at].person.name)
  }

  claim is_most_urgent_first(result.members, result.by_urgency)

  // Every record is searched for employers, whether it's this class's or an earlier one's.
  claim result.leads.size == result.program.requirements.size
  claim every at, found in result.leads {
    are_leads(result.program, old apprentices, old past, at, found)
  }

  found = find_leads(program, apprentices, past)
  apprentices.sort_by(person => spelling.sort_key(person.name))
  members = assess_each(program, apprentices, today)
  can_be_met = placing.can_be_met(program)
  Class { program, can_be_met, today, by_urgency: order_by_urgency(members), members, leads: found }
}

// These are all of the employers that have offered anyone the requirement's work, and no others.
pub spec fn are_leads(
  program: Program,
  apprentices: [Apprentice],
  past: [Record],
  requirement: Size,
  found: [Lead],
) -> Bool {
  leads.lists_all(program, past, requirement, found)
    and (every person in apprentices {
      leads.lists_all(program, person.records, requirement, found)
    })
    and every lead in found {
      leads.has_offered(program, past, lead.employer, requirement) or any person in apprentices {
        leads.has_offered(program, person.records, lead.employer, requirement)
      }
    }
}

spec fn is_most_urgent_first(members: [Member], order: [Size]) -> Bool {
  (every at in order { at < members.size })
    and every row in 1..order.size { is_as_urgent(members[order[row - 1]], members[order[row]]) }
}

spec fn is_as_urgent(one: Member, other: Member) -> Bool {
  if one.progress.standing == other.progress.standing {
    one.person.due <= other.person.due
  } else {
    Int(one.progress.standing) < Int(other.progress.standing)
  }
}

fn find_leads(
  program: Program,
  apprentices: [Apprentice],
  take past: List<Record>,
) -> List<List<Lead>> {
  claim result.size == program.requirements.size
  claim every at, found in result { are_leads(program, apprentices, old past, at, found) }

  var records = past
  for at, person in apprentices {
    invariant every record: Record {
      records.has(record)
        == ((old past).has(record)
          or any earlier in apprentices[..at] { earlier.records.has(record) })
    }

    records.extend(person.records)
  }

  List.filled_by(program.requirements.size, at => leads.find(program, records, at))
}

fn assess_each(program: Program, take apprentices: List<Apprentice>, today: Date) -> List<Member> {
  claim result.map(member => member.person) == old apprentices
  claim every member in result {
    progress.can_assess(program, member.person)
      and member.progress == progress.assess(program, member.person, today)
  }

  var members = List<Member>()
  for person in take apprentices {
    members.push(Member { progress: progress.assess(program, person, today), person })
  }

  members
}

fn order_by_urgency(members: [Member]) -> List<Size> {
  claim result.size == members.size and every at in 0..members.size { result.count_of(at) == 1 }
  claim is_most_urgent_first(members, result)

  List
    .filled_by(members.size, at => Size(at))
    .sorted_by(at => (Int(members[at].progress.standing), members[at].person.due))
}
