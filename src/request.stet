// A group's request for a move, as it's saved.

pub type Message = Text
  where not it.is_blank() and it.char_count() <= 1_000,
    "Write something, in up to 1,000 characters."

pub type Remark = Text where it.char_count() <= 1_000, "Keep it to 1,000 characters."

pub data Request {
  id: Text,
  asker_id: Text,
  complaint: Message,
  asked_at: Moment,
  stage: Stage = :waiting,
}

pub type Stage =
  | waiting
  | offered(Offer)
  | failed(FailedMove)  // It's waiting for an answer again.
  | moved(from_id: Text, to_id: Text)
  | declined(Refusal)
  | withdrawn

pub data Offer {
  id: Text,
  server_id: Text,
  engineer_id: Text,
  remark: Remark,
  agreed: Set<Text> = Set(),  // the members who have agreed to it, on the figures as they are now
  lapsed: Set<Text> = Set(),  // those who had agreed when the figures changed

  // This goes up whenever the figures change or an agreement is taken back. Either can be undone,
  // so nothing else would show that a decision which arrives late was made before that.
  round: Int = 0,
  acceptance: Acceptance? = none,  // It ends with the round.
}

pub data Acceptance { member_id: Text, at: Moment, start: Start? = none }

// An engineer has begun the move in the game, where it can't be stopped halfway.
pub data Start { engineer_id: Text, at: Moment }

pub data FailedMove { engineer_id: Text, server_id: Text, reason: Message }

pub data Refusal { engineer_id: Text, reason: Message }

pub fn Request.is_open(self) -> Bool { @stage is :waiting | :offered(_) | :failed(_) }
