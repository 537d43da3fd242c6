// Who may see and do what. Queries and mutations ask these functions, and don't test the user
// themselves. An export that takes `Staff` is only for administrators.
import calls
import ./roles { Role }

pub fn is_publisher(rank: Int) -> Bool { rank >= Role.publisher.rank() }
pub fn is_admin(rank: Int) -> Bool { rank >= Role.admin.rank() }

pub fn check_publisher(rank: Int) {
  if not is_publisher(rank) { fail calls.forbidden("That's only for publishers.") }
}
