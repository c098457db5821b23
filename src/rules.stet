// The rules in `State.rules`. Each compares the State before a change with the State after it.
import server/private_rows { Private }
import server/saved_state { Tx }
import ./roles { Role }
import ./state { Drill, State, max_lessons_each, max_messages_each }

pub fn names_are_own(before: State, after: State, tx: Tx) -> Bool {
  tx.role >= Role.controller.rank()
    or after.names.all_changes(before.names, (id, _, _) => id == tx.user_id)
}

// Someone else may end a drill whose controller has been disabled, and do nothing more to it.
pub fn drills_are_own(before: State, after: State, tx: Tx) -> Bool {
  is_own_change = after.drills.all_changes(before.drills, (_, old_drill, new_drill) => {
    was = old_drill else return true
    was.controller_id == tx.user_id
      or (tx.members.get(was.controller_id)?.disabled == true
        and new_drill is some(drill)
        and drill.phase is :ended(_, _)
        and drill == Drill { ..was, phase: drill.phase })
  })

  is_own_change
    and after.drills.all_new_values(
      before.drills,
      drill => drill.controller_id,
      id => id == tx.user_id and tx.role >= Role.controller.rank(),
    )
}

pub fn phases_go_forward(before: State, after: State, tx: Tx) -> Bool {
  after.drills.all_changes(before.drills, (_, old_drill, drill) => {
    match (old_drill?.phase, drill?.phase) {
      (none, some(:preparing)) | (some(:preparing), some(:preparing) | none) => true
      (some(:preparing), some(:running(started))) => started == tx.now
      (some(:running(was_started)), some(:running(started))) => started == was_started
      (some(:running(was_started)), some(:ended(started, ended))) =>
        started == was_started and ended == tx.now
      else => false
    }
  })
}

pub fn players_are_chosen(before: State, after: State, tx: Tx) -> Bool {
  after.players.all_changes(before.players, (key, _, player) => {
    drill = drill_in_either(before, after, key.0) else return false
    drill.controller_id == tx.user_id
      and (drill.phase is :preparing or (drill.phase is :running(_) and player is not none))
  })
}

pub fn controllers_do_not_play(before: State, after: State) -> Bool {
  after.players.all_changes(before.players, (key, old_player, _) => {
    old_player is not none
      or (after.drills.get(key.0) is some(drill) and drill.controller_id != key.1)
  })
}

pub fn playing_names_stay(before: State, after: State) -> Bool {
  after.players.all_changes(before.players, (_, old_player, player) => {
    player is none or old_player?.name is none or player?.name == old_player?.name
  })
}

pub fn facts_are_prepared(before: State, after: State, tx: Tx) -> Bool {
  after.facts.all_changes(before.facts, (key, old_fact, _) => {
    drill = drill_in_either(before, after, key.0) else return false
    drill.controller_id == tx.user_id
      and (drill.phase is :preparing
        or (drill.phase is :running(_) and opened(old_fact)?.released is none))
  })
}

pub fn releases_arrive(before: State, after: State, tx: Tx) -> Bool {
  after.facts.all_changes(before.facts, (key, _, stored) => {
    (drill_id, number) = key
    fact = opened(stored) else return true
    released = fact.released else return true
    released == tx.now
      and is_running(before, drill_id)
      and before.players.has((drill_id, fact.plan.first_recipient))
      and fact.plan.needs.all(need => before.players.has((drill_id, need.person)))
      and after.receipts.has((drill_id, fact.plan.first_recipient, number))
  })
}

pub fn receipts_are_earned(before: State, after: State, tx: Tx) -> Bool {
  after.receipts.all_changes(before.receipts, (key, old_receipt, new_receipt) => {
    (drill_id, person_id, number) = key
    receipt = new_receipt else return false
    if old_receipt is not none or receipt.at != tx.now { return false }

    match receipt.message {
      none => opened(before.facts.get((drill_id, number)))?.released is none
        and opened(after.facts.get((drill_id, number))) is some(fact)
        and fact.released is not none
        and fact.plan.first_recipient == person_id
      some(sent) => not before.messages.has((drill_id, sent))
        and opened(after.messages.get((drill_id, sent))) is some(message)
        and message.envelope.recipient == person_id
        and message.envelope.facts.has(number)
    }
  })
}

pub fn messages_are_genuine(before: State, after: State, tx: Tx) -> Bool {
  after.messages.all_changes(before.messages, (key, old_message, message) => {
    envelope = opened(message)?.envelope else return false
    old_message is none
      and is_running(before, key.0)
      and envelope.sent == tx.now
      and envelope.sender == tx.user_id
      and envelope.recipient != envelope.sender
      and before.players.has((key.0, envelope.sender))
      and before.players.has((key.0, envelope.recipient))
  })
}

pub fn ticked_facts_are_known(before: State, after: State) -> Bool {
  after.messages.all_changes(before.messages, (key, _, message) => {
    envelope = opened(message)?.envelope else return true
    envelope.facts.all(number => before.receipts.has((key.0, envelope.sender, number)))
  })
}

pub fn ticked_facts_arrive(before: State, after: State) -> Bool {
  after.messages.all_changes(before.messages, (key, _, message) => {
    envelope = opened(message)?.envelope else return true
    envelope.facts.all(number => after.receipts.has((key.0, envelope.recipient, number)))
  })
}

pub fn read_counts_are_own(before: State, after: State, tx: Tx) -> Bool {
  after.read_counts.all_changes(before.read_counts, (key, _, _) => key.1 == tx.user_id)
}

pub fn lessons_are_own(before: State, after: State, tx: Tx) -> Bool {
  after.lessons.all_changes(before.lessons, (key, old_lesson, lesson) => {
    drill = before.drills.get(key.0) else return false
    drill.phase is :ended(_, _)
      and (drill.controller_id == tx.user_id or before.players.has((key.0, tx.user_id)))
      and (old_lesson is none or old_lesson?.author_id == tx.user_id)
      and (lesson is none or lesson?.author_id == tx.user_id)
  })
}

pub fn owners_are_drills(before: State, after: State) -> Bool {
  after.facts.all_changes(before.facts, (key, _, fact) => fact is none or fact?.owner == key.0)
    and after.messages.all_changes(
      before.messages,
      (key, _, message) => message is none or message?.owner == key.0,
    )
}

pub fn messages_are_in_order(before: State, after: State) -> Bool {
  after.messages.all_changes(before.messages, (key, _, _) => {
    before.messages.count_under(key.0) <= key.1 < after.messages.count_under(key.0)
  })
}

pub fn messages_are_within_limit(before: State, after: State, tx: Tx) -> Bool {
  are_counted = after.messages.all_changes(before.messages, (key, _, _) => {
    added = after.messages.count_under(key.0) - before.messages.count_under(key.0)
    count = after.sent_counts.get((key.0, tx.user_id)) else return false
    count <= max_messages_each
      and count - added == (before.sent_counts.get((key.0, tx.user_id)) else 0)
  })

  are_counted and after.sent_counts.all_changes(before.sent_counts, (key, _, _) => {
    key.1 == tx.user_id and after.messages.count_under(key.0) > before.messages.count_under(key.0)
  })
}

pub fn lessons_are_within_limit(before: State, after: State) -> Bool {
  after.lessons.all_changes(before.lessons, (key, _, lesson) => {
    author_id = lesson?.author_id else return true
    after.lessons.count_by(it => it.author, (key.0, author_id)) <= max_lessons_each
  })
}

// A player enters when the drill starts, or when they're added to one that's running.
pub fn no_entrant_has_left(before: State, after: State, tx: Tx) -> Bool {
  at_the_start = after.drills.all_changes(before.drills, (id, _, _) => {
    is_running(before, id)
      or not is_running(after, id)
      or after.players.all().under(id).keys().all(key => tx.members.get(key.1)?.disabled == false)
  })

  at_the_start and after.players.all_changes(before.players, (key, old_player, _) => {
    old_player is not none
      or not is_running(after, key.0)
      or tx.members.get(key.1)?.disabled == false
  })
}

pub fn absentees_get_nothing(before: State, after: State, tx: Tx) -> Bool {
  messages_are_readable = after.messages.all_changes(before.messages, (_, _, message) => {
    envelope = opened(message)?.envelope else return true
    can_take_part(tx, envelope.recipient)
  })

  messages_are_readable and after.facts.all_changes(before.facts, (_, _, stored) => {
    fact = opened(stored) else return true
    fact.released is none
      or (can_take_part(tx, fact.plan.first_recipient)
        and fact.plan.needs.all(need => can_take_part(tx, need.person)))
  })
}

// An invitee has no password yet, and once their invitation is withdrawn they have no account.
fn can_take_part(tx: Tx, person_id: Str) -> Bool {
  tx.members.get(person_id) is some(account) and not account.disabled and not account.invited
}

fn is_running(db: State, drill_id: Str) -> Bool {
  db.drills.get(drill_id)?.phase is some(:running(_))
}

// A drill that's being created or deleted is in only one of the two.
fn drill_in_either(before: State, after: State, id: Str) -> Drill? {
  if before.drills.has(id) { before.drills.get(id) } else { after.drills.get(id) }
}

pub fn opened<T: Copy + Owned>(stored: Private<T>?) -> T? {
  row = try stored
  row.read(private_rows.read_as(row.owner))
}
