// A group as it was first saved, before it had confirmations or its request said where it moved to.
import server/store
import ./group { Group, GroupName, Member }
import ./request { Message, Offer, Refusal, Request, Stage }

pub data GroupV1 {
  name: GroupName,
  captain_id: Text,
  home_id: Text,
  invite_code: Text,
  members: Map<Text, Member>,
  request: RequestV1? = none,
}

pub GroupV1 is store.Row

pub data RequestV1 {
  id: Text,
  asker_id: Text,
  complaint: Message,
  asked_at: Moment,
  stage: StageV1 = :waiting,
}

pub type StageV1 = waiting | offered(Offer) | moved(from_id: Text) | declined(Refusal) | withdrawn

// It has no correction, so everyone counts as having confirmed its server.
pub fn GroupV1.upgraded(take self) -> Group {
  GroupV1 { name, captain_id, home_id, invite_code, members, request } = take self
  upgraded = request.map(it => it.upgraded(home_id))
  Group { name, captain_id, home_id, invite_code, members, request: upgraded }
}

// A group couldn't correct its server once it had asked, so it's still where it last moved to.
fn RequestV1.upgraded(self, home_id: Str) -> Request {
  stage: Stage = match @stage {
    :waiting => :waiting
    :offered(offer) => :offered(offer)
    :moved(from_id) => :moved(from_id, home_id)
    :declined(refusal) => :declined(refusal)
    :withdrawn => :withdrawn
  }

  Request { id: @id, asker_id: @asker_id, complaint: @complaint, asked_at: @asked_at, stage }
}
