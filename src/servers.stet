// The game's servers, which engineers keep and every player may list.
import calls
import unicode
import server/backend { Staff, Tx, User }
import ./state { GameServer, State }

pub type ServerName = state.ServerName

pub data ListedServer { key id: Text, name: Text }

// The servers that are in service, by name.
export query list(_: User, db: State) -> List<ListedServer> {
  var listed = List<ListedServer>()
  for row in db.servers.all_by(it => it.name) {
    server = row.value()
    if not server.is_retired {
      listed.push(ListedServer { id: row.key(), name: server.name })
    }
  }

  listed
}

export mutation add(_: Staff, edit db: State, edit tx: Tx, name: ServerName) -> Text {
  id = tx.new_id()
  check_name_is_free(db, id, name)
  db.servers.insert(id, GameServer { name })
  id
}

// Players match these names to the ones in the game, so two mustn't look alike.
fn check_name_is_free(db: State, id: Str, name: Str) {
  (other_id, other) = db.servers.find(it => it.name, unicode.name_key(name)) else return
  if other_id != id {
    fail calls.invalid("There's already a server called {other.name}.", field: "name")
  }
}
