// The list that the team writes together as they go through the debrief.
import avatar { Avatar }
import drafts
import editing { Draft }
import icons { Icon }
import widgets/dialog
import ../../src/lessons { ListedLesson }
import ../../src/state { LessonText }
import ./layout { TextField }

pub view Lessons(drill_id: Str) {
  live lessons = Server.lessons.list(drill_id)
  var draft = Draft<LessonText>.blank()

  <div class="card stack">
    if @lessons is some(listed) {
      if listed.is_empty() {
        <p class="muted">
          "Nobody has written a lesson yet. Everyone in this drill can add one, and read them all."
        </p>
      }
      <ul class="list" tabindex="-1">
        for lesson in listed { <LessonRow drill_id={drill_id} lesson={lesson}/> }
      </ul>
    }
    <form
      edits={edit @draft}
      key={drill_id}
      on.submit={
        await Server.lessons.add(drill_id, form)
        form.reset()
      }
    >
      <TextField
        label="What should change?"
        value={edit @draft}
        placeholder="Station outages go straight to the duty seismologist."
        required
      />
      <drafts.Autosave name="lesson"/>
      <button class="primary">"Add lesson"</button>
    </form>
  </div>
}

view LessonRow(drill_id: Str, lesson: ListedLesson) {
  <li class="lesson">
    <Avatar name={lesson.author}/>
    <div><p class="typed">{lesson.text}</p><small>{lesson.author}</small></div>
    if lesson.is_mine {
      <button
        class="ghost icon small"
        aria-label="Remove your lesson"
        on.click={
          if await dialog.confirm("Remove this lesson?", accept: "Remove", is_destructive: true) {
            await Server.lessons.remove(drill_id, lesson.id)
          }
        }
      >
        <Icon name={icons.x}/>
      </button>
    }
  </li>
}
