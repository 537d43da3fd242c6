fn reached(audience: Audience) -> List<Text> {
  var found = List<Text>()
  for department in ["sales", "legal"] {
    for location in ["leeds", "york"] {
      if audience.reaches(Placement { department, location }) {
        found.push("{department} {location}")
      }
    }
  }

  found
}

expect reached(Audience {}).size == 4
expect reached(Audience { departments: ["sales"] }) == ["sales leeds", "sales york"]
expect reached(Audience { locations: ["york"] }) == ["sales york", "legal york"]
expect reached(Audience { departments: ["legal"], locations: ["york"] }) == ["legal york"]

expect reached(Audience { departments: ["legal", "sales"], locations: ["leeds"] })
  == ["sales leeds", "legal leeds"]
