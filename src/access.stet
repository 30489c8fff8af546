// Who may see and do what. Queries and mutations get their rows from these functions, and don't
// test the user themselves.
import server/backend { User }
import ./roles { Role }

// An admin is an engineer too.
pub fn is_engineer(user: User) -> Bool { user.role >= Role.engineer.rank() }
