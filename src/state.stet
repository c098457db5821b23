// What the server saves, and the rules that every change has to follow. Rows are held in memory,
// and each change is synced to a log on disk before the reply is sent.
import server/members
import server/private_rows { Private }
import server/saved_state
import server/store
import ../share/needs { Allowance, Need }
import ./invariants
import ./roles { Role }
import ./rules

// A form shows the message that follows each `where`.
pub type UserName = Text
  where not it.is_blank() and it.char_count() <= 100, "Enter a name of up to 100 characters."

// ## Drills

pub type Title = Text
  where not it.is_blank() and it.char_count() <= 100, "Enter a title of up to 100 characters."

pub type Prose = Text where it.char_count() <= 2_000, "Keep this to 2,000 characters."

pub type Phase = preparing | running(started: Moment) | ended(started: Moment, ended: Moment)

// Its players can read all of this, so nothing here is secret.
pub data Drill { controller_id: Text, title: Title, briefing: Prose, phase: Phase = :preparing }

pub data DrillIndexes { controller: store.Index<Text> }

pub DrillIndexes is store.Indexes<Text, Drill> {
  fn add_keys(edit self, _id: Text, drill: Drill) { @controller.add(drill.controller_id) }
}

// A player's job in one drill. It's how the others work out who needs a fact.
pub type Post = Text
  where not it.is_blank() and it.char_count() <= 60, "Enter a post of up to 60 characters."

// `name` is the one that they play under. Until the drill starts it's none, and they go by their
// account's.
pub data Player { post: Post, name: Text? = none }

pub data PlayerIndexes { person: store.Index<Text> }

pub PlayerIndexes is store.Indexes<(Text, Text), Player> {
  fn add_keys(edit self, key: (Text, Text), _player: Player) { @person.add(key.1) }
}

// ## Facts

pub type Headline = Text
  where not it.is_blank() and it.char_count() <= 140, "State the fact in up to 140 characters."

// In the order that they were entered.
pub type Needs = List<Need>
  where not it.is_empty(), "Add at least one person who needs it.",
    Set.of(it.map(need => need.person)).size == it.size, "A player can't need it twice.",
    Set.of(it.map(need => need.id)).size == it.size, "Give each need its own id."

// A fact as its controller prepares it. Until the drill ends, a player sees at most the first two
// fields.
pub data Plan { headline: Headline, detail: Prose, first_recipient: Text, needs: Needs }
  where needs.all(need => need.person != first_recipient),
    "Give it first to someone who doesn't need it."

pub Plan is store.Row {
  version = 2

  fn upgrade(take old: PlanV1) -> Plan {
    Plan {
      headline: old.headline,
      detail: old.detail,
      first_recipient: old.first_recipient,
      needs: [Need { id: 0, person: old.needed_by, minutes: old.minutes }],
    }
  }
}

// A plan as it was saved when only one person could need a fact.
data PlanV1 {
  headline: Headline,
  detail: Prose,
  first_recipient: Text,
  needed_by: Text,
  minutes: Allowance,
} where first_recipient != needed_by

pub PlanV1 is store.Row

pub data Fact { plan: Plan, released: Moment? = none }

// How a player first came to know a fact. A player knows just the facts that they have one for.
// `message` is the number of the one that brought it, or none if it was released to them.
pub data Receipt { at: Moment, message: Int? = none }

// ## Messages

// All of a message but its words. `facts` has the numbers of those that were ticked.
pub data Envelope { sender: Text, recipient: Text, sent: Moment, facts: List<Int> }

pub data Message { envelope: Envelope, text: Prose }

// A drill's messages are read all at once, so without a limit one player could make them too large
// for anyone to load. This allows one every 15 seconds through an eight-hour shift.
pub const max_messages_each = 2_000

// ## Lessons

pub type LessonText = Text
  where not it.is_blank() and it.char_count() <= 2_000, "Write a lesson of up to 2,000 characters."

pub data Lesson { author_id: Text, text: LessonText }

// A drill's lessons are read all at once too.
pub const max_lessons_each = 100

// By drill and author.
pub data LessonIndexes { author: store.Index<(Text, Text)> }

pub LessonIndexes is store.Indexes<(Text, Text), Lesson> {
  fn add_keys(edit self, key: (Text, Text), lesson: Lesson) {
    @author.add((key.0, lesson.author_id))
  }
}

// ## The store

pub type State {
  // By user id. Show these to others, and not email addresses.
  pub names: store.Table<Text, UserName> = store.Table(),
  pub drills: store.Table<Text, Drill, store.InMemory, DrillIndexes> = store.Table(),

  // By drill and user id.
  pub players: store.Table<(Text, Text), Player, store.InMemory, PlayerIndexes> = store.Table(),

  // By drill and the fact's number. A private row's owner is its drill, and only access.stet and
  // the rules can look inside it.
  pub facts: store.Table<(Text, Int), Private<Fact>> = store.Table(),

  // By drill, player and the fact's number.
  pub receipts: store.Table<(Text, Text, Int), Receipt> = store.Table(),

  // By drill and the message's number, which counts from 0 in the order that they were sent.
  pub messages: store.Table<(Text, Int), Private<Message>> = store.Table(),

  // How many messages a player has sent, by drill and player. An index can't count private rows.
  pub sent_counts: store.Table<(Text, Text), Size> = store.Table(),

  // How many of a colleague's messages a player has read, by drill, player and colleague.
  pub read_counts: store.Table<(Text, Text, Text), Size> = store.Table(),

  // By drill and id.
  pub lessons: store.Table<(Text, Text), Lesson, store.InMemory, LessonIndexes> = store.Table(),
}

pub State is store.Tables

// Gives a player these facts. Hearing one again changes nothing, since a receipt is for the first
// time.
pub fn State.learn(edit self, drill_id: Text, person_id: Text, numbers: [Int], receipt: Receipt) {
  spec earlier = @receipts
  for done, number in numbers {
    invariant every key: (Text, Text, Int) {
      is_given = key.0 == drill_id and key.1 == person_id and numbers[..done].has(key.2)
      @receipts.row(key)
        == if is_given and earlier.row(key) is none { some(receipt) } else { earlier.row(key) }
    }

    key = (drill_id, person_id, number)
    if not @receipts.has(key) { @receipts.insert(key, receipt) }
  }
}

pub const database = saved_state.Database<State>.new()

// Users sign in with an email address that they've shown is theirs. Their session is in a cookie.
pub const store_options: saved_state.Options = saved_state.Options {
  members: members.Options {
    token_transport: :cookie,
    names: :confirmed_emails,
    top_role: Role.admin.rank(),  // so that an admin who leaves can be removed by another
  },
}

pub State is saved_state.Stored {
  keeps_members = true
  keeps_jobs = true
  staff_role = Role.controller.rank()  // The lowest rank for an export that takes `Staff`.

  // This runs after every change, whichever mutation, job or sign-up made it. If a rule is broken,
  // nothing is saved. rules.stet spells each one out.
  fn rules(before: State, after: State, edit tx: saved_state.Tx) {
    // A new table won't compile until it's listed here, which is the time to give it a rule.
    State {
      names: _,
      drills: _,
      players: _,
      facts: _,
      receipts: _,
      messages: _,
      sent_counts: _,
      read_counts: _,
      lessons: _,
    } = after

    tx.guard_rule(
      "only a controller can set someone else's name",
      rules.names_are_own(before, after, tx),
    )

    kept_drills = tx.keeps_rule(
      "only a controller can create a drill, and only they can change it",
      rules.drills_are_own(before, after, tx),
    )
    proved require kept_drills

    kept_phases = tx.keeps_rule(
      "a drill is prepared, then runs, then ends, and never goes back",
      rules.phases_go_forward(before, after, tx),
    )
    proved require kept_phases

    kept_players = tx.keeps_rule(
      "only a drill's controller can choose its players, who stay once it has started",
      rules.players_are_chosen(before, after, tx),
    )
    proved require kept_players

    kept_apart = tx.keeps_rule(
      "nobody plays in a drill that they control",
      rules.controllers_do_not_play(before, after),
    )
    proved require kept_apart

    kept_names = tx.keeps_rule(
      "the name that someone plays under never changes",
      rules.playing_names_stay(before, after),
    )
    proved require kept_names

    kept_facts = tx.keeps_rule(
      "only a drill's controller can change its facts, and none once it's released",
      rules.facts_are_prepared(before, after, tx),
    )
    proved require kept_facts

    kept_releases = tx.keeps_rule(
      "a fact is released while its drill runs, and reaches its first recipient",
      rules.releases_arrive(before, after, tx),
    )
    proved require kept_releases

    kept_receipts = tx.keeps_rule(
      "a player learns a fact only when it's given to them, and never loses it",
      rules.receipts_are_earned(before, after, tx),
    )
    proved require kept_receipts

    kept_messages = tx.keeps_rule(
      "a message goes from its sender to another player while the drill runs, and never changes",
      rules.messages_are_genuine(before, after, tx),
    )
    proved require kept_messages

    kept_ticks = tx.keeps_rule(
      "a player passes on only facts that they have received",
      rules.ticked_facts_are_known(before, after),
    )
    proved require kept_ticks

    kept_deliveries = tx.keeps_rule(
      "a message's recipient learns each fact that's ticked on it",
      rules.ticked_facts_arrive(before, after),
    )
    proved require kept_deliveries

    kept_read_counts = tx.keeps_rule(
      "only a player can mark their own messages as read",
      rules.read_counts_are_own(before, after, tx),
    )
    proved require kept_read_counts

    kept_lessons = tx.keeps_rule(
      "only the people in a drill that has ended write its lessons, and each changes only their own",
      rules.lessons_are_own(before, after, tx),
    )
    proved require kept_lessons

    kept_owners = tx.keeps_rule(
      "a fact or a message belongs to its drill",
      rules.owners_are_drills(before, after),
    )
    proved require kept_owners

    kept_order = tx.keeps_rule(
      "a new message is numbered next after its drill's earlier ones",
      rules.messages_are_in_order(before, after),
    )
    proved require kept_order

    kept_message_limit = tx.keeps_rule(
      "each message is counted against its sender's limit, and nobody else's",
      rules.messages_are_within_limit(before, after, tx),
    )
    proved require kept_message_limit

    kept_lesson_limit = tx.keeps_rule(
      "nobody has more than their limit of a drill's lessons",
      rules.lessons_are_within_limit(before, after),
    )
    proved require kept_lesson_limit

    kept_presence = tx.keeps_rule(
      "nobody enters a running drill who can no longer sign in",
      rules.no_entrant_has_left(before, after, tx),
    )
    proved require kept_presence

    kept_absentees = tx.keeps_rule(
      "no message goes to a player who can't sign in, and no fact is released to them or for them",
      rules.absentees_get_nothing(before, after, tx),
    )
    proved require kept_absentees
  }

  // This runs after every change too, and on an empty `before` when a new version starts. Only then
  // does it have to look at all the rows.
  fn invariants(before: State, after: State, edit checks: saved_state.Checks) {
    checks.guard_rule(
      "the saved rows agree with one another",
      before.drills.size() > 0 or invariants.all_rows_are_valid(after),
    )

    proved require if invariants.is_valid(before) and checks.have_passed() {
      invariants.is_valid(after) and invariants.new_messages_come_last(before, after)
    }
  }
}
