// The game's servers, which engineers keep and every player may list.
import calls { Edit }
import unicode
import extra/text_order
import server/backend { Staff, Tx, User }
import ./group { Group }
import ./state { Capacity, CapacityNote, GameServer, ServerName, State }
import ./truth

pub type Headroom = state.Headroom

pub data ListedServer { key id: Text, name: Text }

// The servers that are in service, by name.
export query list(_: User, db: State) -> List<ListedServer> { in_service(db, or_id: "") }

// The servers that a group enters figures for. Its own is one even if it has been retired, since a
// move is measured against it.
pub fn compared_by(db: State, group: Group) -> List<ListedServer> {
  claim truth.are_compared(db, group, result)

  in_service(db, or_id: group.home_id)
}

fn in_service(db: State, or_id: Str) -> List<ListedServer> {
  claim every server in result {
    db.servers.row(server.id) is some(saved)
      and saved.name == server.name
      and (not saved.is_retired or server.id == or_id)
  }

  claim every id: Text {
    if db.servers.row(id) is some(saved) and (not saved.is_retired or id == or_id) {
      any server in result { server.id == id }
    }
  }

  claim result.all_distinct(server => server.id)

  rows = db.servers.all().to_list()
  var listed = List<ListedServer>()
  for at, (id, server) in rows {
    invariant every it in listed {
      any row in rows[..at] {
        row.0 == it.id and row.1.name == it.name and (not row.1.is_retired or row.0 == or_id)
      }
    }

    invariant every row in rows[..at] {
      if not row.1.is_retired or row.0 == or_id {
        any it in listed { it.id == row.0 }
      }
    }

    invariant listed.all_distinct(it => it.id)

    if not server.is_retired or id == or_id { listed.push(ListedServer { id, name: server.name }) }
  }

  spec unsorted = listed
  text_order.sort_by(edit listed, server => server.name)
  prove is_permutation(listed, unsorted)
  listed
}

// No server is ever removed, so a saved id always has one.
pub fn named(db: State, id: Str) -> ListedServer {
  ListedServer { id, name: db.servers.get(id)?.name else panic("no server is removed") }
}

pub fn is_in_service(db: State, id: Str) -> Bool { db.servers.get(id)?.is_retired == false }

pub fn check_in_service(db: State, id: Str) {
  server = db.servers.get(id) else fail calls.invalid("Choose a server from the list.")
  if server.is_retired { fail calls.invalid("{server.name} has been retired.") }
}

// ## For engineers

pub data Details {
  name: ServerName,
  headroom: Headroom = :unknown,
  note: CapacityNote = "",
  is_retired: Bool = false,
}

pub data ManagedServer { key id: Text, details: Details }

// Every server, by name, with its capacity note.
export query managed(engineer: Staff, db: State) -> List<ManagedServer> {
  var all =
    db.servers.all().keys().map(id => ManagedServer { id, details: details_of(db, engineer, id) })
  text_order.sort_by(edit all, server => server.details.name)
  all
}

export mutation add(_: Staff, edit db: State, edit tx: Tx, details: Details) -> Text {
  id = tx.new_id()
  save(edit db, id, details)
  id
}

export mutation update(
  engineer: Staff,
  edit db: State,
  id: Text,
  change: Edit<Details>,
) -> Details {
  details = change.over(details_of(db, engineer, id))
  save(edit db, id, details)
  details
}

fn details_of(db: State, engineer: Staff, id: Str) -> Details {
  GameServer { name, is_retired } = db.servers.get(id) else fail calls.not_found()
  Capacity { headroom, note } = db.capacity(engineer, id)
  Details { name, headroom, note, is_retired }
}

fn save(edit db: State, id: Str, details: Details) {
  // Of what players can see, only the server's name and whether it's retired are saved.
  claim if succeeds {
    db.servers.row(id) == GameServer { name: details.name, is_retired: details.is_retired }
  }

  claim db.servers.differs_only_at(old db.servers, id)
  claim identical((db.names, db.groups, db.history), old (db.names, db.groups, db.history))

  Details { name, headroom, note, is_retired } = details
  check_name_is_free(db, id, name)
  if is_retired and db.groups.count_by(it => it.moving_to, id) > 0 {
    fail calls.invalid(
      "A move to this server is under way, so it can't be retired until that has ended."
    )
  }

  db.servers.put(id, GameServer { name, is_retired })
  db.set_capacity(id, Capacity { headroom, note })
}

// Players match these names to the ones in the game, so two mustn't look alike.
fn check_name_is_free(db: State, id: Str, name: Str) {
  (other_id, other) = db.servers.find(it => it.name, unicode.name_key(name)) else return
  if other_id != id {
    fail calls.invalid("There's already a server called {other.name}.", field: "name")
  }
}
