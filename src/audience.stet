// Where people work, and whom an announcement reaches.

// These are the ids of a department and a location.
pub data Placement { department: Text, location: Text }

// A person has to match both lists, and an empty list matches everyone.
pub data Audience { departments: List<Text> = [], locations: List<Text> = [] }

pub fn Audience.reaches(self, placement: Placement) -> Bool {
  // Nobody who works where it was aimed is missed, and it never strays to another department or
  // location.
  claim if (@departments.size == 0 or @departments.has(placement.department))
      and (@locations.size == 0 or @locations.has(placement.location)) {
    result
  }

  claim if @departments.size > 0 and not @departments.has(placement.department) { not result }
  claim if @locations.size > 0 and not @locations.has(placement.location) { not result }

  matches(@departments, placement.department) and matches(@locations, placement.location)
}

fn matches(chosen: [Text], id: Text) -> Bool { chosen.is_empty() or chosen.has(id) }

pub fn Audience.names(self, group_id: Text) -> Bool {
  @departments.has(group_id) or @locations.has(group_id)
}

pub fn Audience.has_repeats(self) -> Bool {
  Set.of(@departments).size < @departments.size or Set.of(@locations).size < @locations.size
}
