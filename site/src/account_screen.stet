// A user's own account.
import calls { Edit }
import editing { Draft }
import widgets/toasts
import ../../src/account { UserName }
import ./layout { Field, Shell }
import ./saving

view AccountScreen() at "/account" in Shell {
  live me = await Server.account.me()
  var name = Draft.of(@me.name)
  var is_changed = false

  action rename(change: Edit<UserName>) {
    skip if running

    await Server.account.rename(change)
    toasts.show("Your name has been changed.", kind: :success)
  }

  <title>"Your account"</title>
  <h1>"Your account"</h1>
  <form
    class="card short-form"
    edits={edit @name}
    key={1}
    on.submit={
      saving.refuse_if_running(rename.running)
      rename(saving.read_name(form))
    }
  >
    <Field label="Name that others see" value={edit @name} required autocomplete="nickname"/>
    <button aria-busy={rename.running}>"Change name"</button>
  </form>
  <form
    class="card short-form"
    on.submit={
      @is_changed = false
      await Server.account.change_password(form)
      form.reset()
      @is_changed = true
    }
  >
    <Field
      label="Current password"
      name="old_password"
      type="password"
      required
      autocomplete="current-password"
    />
    <Field
      label="New password"
      name="new_password"
      type="password"
      required
      autocomplete="new-password"
    />
    <button class="primary">"Change password"</button>
    <p role="status">
      if @is_changed { "Your password has been changed." }
    </p>
  </form>
}
