// Who may see and do what. Queries and mutations get their rows from these functions, and don't
// test the user themselves.
import server/backend { Staff, User }
import server/private_rows { Private }
import ./roles { Role }
import ./state { Capacity, State }

// An admin is an engineer too.
pub fn is_engineer(user: User) -> Bool { user.role >= Role.engineer.rank() }

// ## Capacity notes

// The engineers own every note together.
const notes_owner = "engineers"

// This is the only way to read a note, and it takes a `Staff`, which a player's call never has.
pub fn capacity(db: State, _engineer: Staff, server_id: Str) -> Capacity {
  stored = db.capacities.get(server_id) else return Capacity {}
  stored.read(private_rows.read_as(notes_owner)) else panic("engineers own every note")
}

pub fn for_engineers(take note: Capacity) -> Private<Capacity> { Private(notes_owner, note) }
