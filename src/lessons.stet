// What the people in a drill took from its debrief.
import calls
import server/backend { Tx, User }
import ./access
import ./playing_names
import ./state { Lesson, LessonText, State, max_lessons_each }

pub data ListedLesson { key id: Text, author: Text, text: Text, is_mine: Bool }

// Gives the oldest first.
export query list(user: User, db: State, drill_id: Text) -> List<ListedLesson> {
  claim succeeds
    == (access.is_in(db, user.id, drill_id)
      and db.drills.get(drill_id)?.phase is some(:ended(_, _)))

  access.lessons(db, user, drill_id).map(((id, lesson)) => ListedLesson {
    id,
    author: playing_names.name_in(db, drill_id, lesson.author_id),
    text: lesson.text,
    is_mine: lesson.author_id == user.id,
  })
}

export mutation add(user: User, edit db: State, edit tx: Tx, drill_id: Text, text: LessonText) {
  access.check_debrief(db, user, drill_id)
  if db.lessons.count_by(it => it.author, (drill_id, user.id)) >= max_lessons_each {
    fail calls.invalid("You've written {max_lessons_each} lessons here. Remove one to add another.")
  }

  db.lessons.insert((drill_id, tx.new_id()), Lesson { author_id: user.id, text })
}

export mutation remove(user: User, edit db: State, drill_id: Text, id: Text) {
  access.check_own_lesson(db, user, drill_id, id)
  db.lessons.remove((drill_id, id))
}
