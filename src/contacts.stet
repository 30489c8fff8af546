// Names can be shared, so an engineer finds a group's members in the game by their email addresses.
import server/backend { Staff }
import ./access
import ./account
import ./state { database }

pub data Contact { key player_id: Text, name: Text, email: Text }

// It's empty unless the group's move is accepted or under way.
export query for_move(engineer: Staff, id: Text) -> List<Contact> {
  (db, accounts) = (database.state(), database.members())
  access.members_to_move(db, engineer, id).map(player_id => Contact {
    player_id,
    name: account.name_of(db, player_id),
    email: accounts.get(player_id)?.name else panic("only an unused invitation is ever removed"),
  })
}
