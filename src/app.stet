// Where the coordinator is in the class. This module knows nothing about the screen.
import ./class { Class, Member }

pub data App { is_by_name: Bool = false, member_row: Size = 0 }

pub fn App.member_at(self, class: Class, row: Size) -> read Member {
  class.members[if @is_by_name { row } else { class.by_urgency[row] }]
}

// Switches between the two orders, and keeps the same apprentice selected.
pub fn App.switch_order(edit self, class: Class) {
  if class.members.is_empty() { return }
  @member_row = if @is_by_name {
    class.by_urgency.find(@member_row) else panic("every member is in by_urgency")
  } else {
    class.by_urgency[@member_row]
  }

  @is_by_name = not @is_by_name
}
