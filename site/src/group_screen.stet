// A group's frame, and its overview.
import router
import ../../src/groups
import ./history_view { HistoryView }
import ./layout { Shell }
import ./ranking_view { RankingView }
import ./request_panel { RequestPanel }
import ./words

pub view GroupFrame(id: Text, children: view()) at "/groups/{id}" in Shell {
  live group = await Server.groups.show(id)

  <title>{@group.name}</title>
  <header>
    <hgroup>
      <h1 class="typed">{@group.name}</h1>
      <p>{words.summary(@group)}</p>
    </hgroup>
    <nav class="group-nav" aria-label="Group">
      <a href="/groups/{id}" aria-current={current_if("")}>"Overview"</a>
      <a href="/groups/{id}/figures" aria-current={current_if("figures")}>"Figures"</a>
      <a href="/groups/{id}/members" aria-current={current_if("members")}>"Members"</a>
    </nav>
  </header>
  children()
}

fn current_if(part: Str) -> Literal? {
  if (router.segments().get(2) else "") == part { "page" } else { none }
}

view Overview(id: Text) at "/groups/{id}" in GroupFrame {
  live group = await Server.groups.show(id)

  <RequestPanel group={@group}/>
  <RankingView group={@group}/>
  <HistoryView group_id={id}/>
}
