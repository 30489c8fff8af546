// Who is in a group, and how they join and leave.
import avatar { Avatar }
import browser { window }
import calls { Seen }
import icons { Icon }
import router
import widgets/dialog
import widgets/toasts
import ../../src/groups
import ../../src/membership
import ../../src/report { Player, Report }
import ./group_screen { GroupFrame }
import ./settings_form { SettingsForm }

view MembersScreen(id: Text) at "/groups/{id}/members" in GroupFrame {
  live group = await Server.groups.show(id)
  live code = await Server.membership.invite_code(id)

  <div class="with-aside">
    <div class="stack">
      <h2>"Members"</h2>
      <ul class="list members">
        for player in @group.players { <MemberRow group={@group} player={player}/> }
      </ul>
      if @group.handover.is_moving {
        <p class="muted">"Nobody can join, leave or be removed while the move is under way."</p>
      } else if @group.may.manage and not @group.may.remove_members {
        <p class="muted">"Nobody can be removed while an offer is open."</p>
      }
      <button disabled={@group.handover.is_moving} on.click={await leave(@group)}>
        <Icon name={icons.log_out}/>"Leave the group"
      </button>
    </div>
    <div class="stack">
      <div class="card stack">
        <h2>"Invite your friends"</h2>
        <InviteLink code={@code}/>
        <p class="muted">"Anyone who has this link can join, and see everyone's figures."</p>
        if @group.may.manage {
          <button class="link" on.click={await replace_link(id)}>"Replace the link"</button>
        }
      </div>
      if @group.may.manage { <SettingsForm group={@group}/> }
    </div>
  </div>
}

view MemberRow(group: Report, player: Player) {
  <li>
    <Avatar name={player.name}/>
    <div class="typed">
      {player.name} if player.is_me { " (you)" }<small>{player.place}</small>
    </div>
    if player.is_captain { <span class="badge">"Captain"</span> }
    if group.may.remove_members and not player.is_me {
      <button
        class="ghost small"
        aria-label="Remove {player.name}"
        on.click={await remove(group.id, player)}
      >
        "Remove…"
      </button>
    }
  </li>
}

view InviteLink(code: Str) {
  var origin = ""
  live link: Text = "{@origin}/join/{code}"

  // Only a browser knows the address that the app was reached by.
  task find_origin { @origin = window.origin }

  <div class="row invite-link">
    <input aria-label="The group's link" readonly value={@link}/>
    <button
      on.click={
        if await Clipboard.write(@link) {
          toasts.show("The link is on your clipboard.", kind: :success)
        } else {
          toasts.show(
            "Your browser wouldn't copy it. Select the link, and copy it by hand.",
            kind: :warning,
          )
        }
      }
    >
      <Icon name={icons.link}/>"Copy link"
    </button>
  </div>
}

fn leave(group: Report) {
  is_last = group.players.size == 1
  detail = if is_last {
    "You're its last member, so it will be deleted."
  } else {
    "Your figures will no longer count. You'd need the group's link to come back."
  }

  if await dialog.confirm("Leave {group.name}?", detail, accept: "Leave", is_destructive: true) {
    // allow(unchecked-edit): this is what the question said, since it was read before the wait
    await Server.membership.leave(group.id, Seen.of(is_last))
    router.replace("/")
  }
}

fn remove(group_id: Str, player: Player) {
  detail = "Their figures will no longer count, and the group will get a new link."
  if await dialog.confirm("Remove {player.name}?", detail, accept: "Remove", is_destructive: true) {
    await Server.membership.remove(group_id, player.id)
  }
}

fn replace_link(group_id: Str) {
  if await dialog.confirm(
    "Replace the link?",
    "The old one will stop working.",
    accept: "Replace",
  ) {
    await Server.membership.replace_link(group_id)
  }
}
