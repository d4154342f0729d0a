// Where the coordinator is in the class. This module knows nothing about the screen.
import ./class { Class, Member }
import ./section { Section }

// An apprentice opens into a section and then a record, or else into her placements.
pub type Level = class | apprentice | section | record | placements

// There's a selected row at each level, and those above the current level say what's open.
pub data App {
  level: Level = :class,
  is_by_name: Bool = false,
  member_row: Size = 0,
  // The row after the last section is for her placements.
  section_row: Size = 0,
  record_row: Size = 0,
  employer_row: Size = 0,
  placement_row: Size = 0,
}

pub fn App.position_at(self, class: Class, row: Size) -> Size {
  if @is_by_name { row } else { class.by_urgency[row] }
}

pub fn App.member_at(self, class: Class, row: Size) -> read Member {
  class.members[@position_at(class, row)]
}

// In either order, the rows have each member exactly once.
pub proof fn rows_list_everyone(app: App, class: Class) {
  claim every at in 0..class.members.size {
    range_list(0, class.members.size).count(row => app.position_at(class, Size(row)) == at) == 1
  }
}

pub fn App.member(self, class: Class) -> read Member { @member_at(class, @member_row) }

pub fn App.section(self, class: Class) -> Section { section.all(class.program)[@section_row] }

// The selected record's position among its apprentice's records.
pub fn App.record(self, class: Class) -> Size {
  @section(class).records(class.program, @member(class))[@record_row]
}

// Opens the selected apprentice, section or record. The caller has to know that there is one.
pub fn App.descend(edit self) {
  match @level {
    :class => (@level, @section_row) = (:apprentice, 0)
    :apprentice => (@level, @record_row, @employer_row) = (:section, 0, 0)
    :section => @level = :record
    :record | :placements => {}
  }
}

pub fn App.open_placements(edit self) { (@level, @placement_row) = (:placements, 0) }

pub fn App.go_back(edit self) {
  @level = match @level {
    :class | :apprentice => :class
    :section | :placements => :apprentice
    :record => :section
  }
}

// Switches between the two orders, and keeps the same apprentice selected.
pub fn App.switch_order(edit self, class: Class) {
  claim class.members.is_empty() or @is_by_name != old @is_by_name
  claim if old @member_row < class.members.size {
    @member_row < class.members.size and @member(class) == (old self).member(class)
  }

  if class.members.is_empty() { return }
  @member_row = if @is_by_name {
    class.by_urgency.find(@member_row) else panic("every member is in by_urgency")
  } else {
    class.by_urgency[@member_row]
  }

  @is_by_name = not @is_by_name
}
