// A group's frame, and its overview.
import ../../src/groups
import ./layout { Shell }
import ./words

pub view GroupFrame(id: Text, children: view()) at "/groups/{id}" in Shell {
  live group = await Server.groups.show(id)

  <title>{@group.name}</title>
  <header>
    <hgroup>
      <h1 class="typed">{@group.name}</h1>
      <p>{words.summary(@group)}</p>
    </hgroup>
  </header>
  children()
}

view Overview(id: Text) at "/groups/{id}" in GroupFrame {
  live group = await Server.groups.show(id)

  <ul class="list">
    for player in @group.players { <li>{player.name}</li> }
  </ul>
}
