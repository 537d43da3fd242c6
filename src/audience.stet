// Where people work, and whom an announcement reaches.

// These are the ids of a department and a location.
pub data Placement { department: Text, location: Text }
