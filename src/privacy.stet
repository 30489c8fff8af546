// Proves that capacity notes make no difference to what a player is shown. Nothing runs this code.
import server/backend { User }
import ./account
import ./figures
import ./groups
import ./history
import ./membership
import ./receipts
import ./servers
import ./state { Capacity, State }

// Every query that a player can call, with its arguments. Add a case for each new one.
pub type Query =
  | me
  | servers
  | groups
  | group(id: Text)
  | figures(id: Text)
  | receipt(press_id: Int)
  | history(id: Text, before: Text)
  | invite_code(id: Text)
  | invitation(code: Text)

// Writing or changing any note changes no query's reply, and no refusal.
pub fn queries_ignore_notes(
  db: State,
  user: User,
  query: Query,
  server_id: Text,
  note: Capacity,
) -> ProofOnly<Bool> fails nothing {
  claim result

  var noted = copy db

  // allow(lost-edit): it's only made to be compared
  noted.set_capacity(server_id, note)
  match query {
    :me => is_alike(db, noted, it => account.me(user, it))
    :servers => is_alike(db, noted, it => servers.list(user, it))
    :groups => is_alike(db, noted, it => groups.mine(user, it))
    :group(id) => is_alike(db, noted, it => groups.show(user, it, id))
    :figures(id) => is_alike(db, noted, it => figures.mine(user, it, id))
    :receipt(press_id) => is_alike(db, noted, it => receipts.of_press(user, it, press_id))
    :history(id, before) => is_alike(db, noted, it => history.page(user, it, id, before))
    :invite_code(id) => is_alike(db, noted, it => membership.invite_code(user, it, id))
    :invitation(code) => is_alike(db, noted, it => membership.invitation(user, it, code))
  }
}

fn is_alike<T, E>(one: State, other: State, ask: fn(State) -> T fails E) -> ProofOnly<Bool> {
  (first, second) = (outcome(() => ask(one)), outcome(() => ask(other)))
  proof_only(identical(first, second))
}

type Outcome<T, E> = replied(T) | refused(E)

fn outcome<T, E>(call: fn() -> T fails E) -> Outcome<T, E> {
  :replied(call() catch refusal { return :refused(refusal) })
}
