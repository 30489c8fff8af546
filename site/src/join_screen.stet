// Where a group's link leads.
import calls
import router
import ../../src/membership
import ./layout { Field, Shell }

view JoinScreen(code: Text) at "/join/{code}" in Shell {
  live invitation = await Server.membership.invitation(code)
  live size = @invitation.size.with_noun("player", "players")
  live decision = calls.deciding_on(@invitation.home.id)

  <title>"Join {@invitation.name}"</title>
  <div class="card stack short-form centered">
    <hgroup>
      <h1 class="typed">"Join {@invitation.name}"</h1>
      <p>"{@invitation.captain}'s group has {@size}, on {@invitation.home.name}."</p>
    </hgroup>
    if @invitation.joined_id is some(id) {
      <p>"You're in this group."</p>
      <a class="button primary" href="/groups/{id}">"Open it"</a>
    } else {
      <form
        on.submit={
          id = await Server.membership.join(code, @decision.seen, form)
          router.replace("/groups/{id}/figures")
        }
      >
        <Field
          label="Where you play from"
          name="place"
          placeholder="City or country"
          required
          autofocus
        />
        <p class="typed">
          "By joining, you confirm that the group plays on {@invitation.home.name}."
        </p>
        <p class="muted">
          "The group will see your name, your place and your delays. So will the game's engineers, once it has asked for a move."
        </p>
        <button class="primary">"Join the group"</button>
      </form>
    }
  </div>
}
