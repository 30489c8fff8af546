// Reading and writing capacity notes. Their table is private, so other modules can't even tell
// whether a server has one. main.stet lists the only callers.
part of state

// The engineers own every note together.
const notes_owner = "engineers"

// This takes a `Staff`, which a player's call never has.
pub fn State.capacity(self, _engineer: Staff, server_id: Str) -> Capacity {
  stored = @capacities.get(server_id) else return Capacity {}
  stored.read(private_rows.read_as(notes_owner)) else panic("engineers own every note")
}

pub fn State.set_capacity(edit self, server_id: Str, take note: Capacity) {
  @capacities.put(server_id, Private(notes_owner, note))
}
