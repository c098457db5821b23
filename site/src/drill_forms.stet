// The forms for a drill's title and briefing.
import editing { Draft }
import router
import ../../src/drills { Details, Overview }
import ./layout { Field, FormButtons, FormDialog, TextField }

pub view NewDrillDialog(on.close) {
  var draft = Draft<Details>.blank()

  <FormDialog title="New drill" on.close={on.close()}>
    <form
      edits={edit @draft}
      key={1}
      on.submit={
        id = await Server.drills.create(form)
        router.push("/drills/{id}")
      }
    >
      <DetailsFields details={edit @draft}/>
      <FormButtons submit="Create drill" on.cancel={on.close()}/>
    </form>
  </FormDialog>
}

pub view EditDrillDialog(drill: Overview, on.close) {
  var draft = Draft.of(drill.details)

  <FormDialog title="Title and briefing" on.close={on.close()}>
    <form
      edits={edit @draft}
      key={drill.id}
      on.submit={
        await Server.drills.update(drill.id, form)
        on.close()
      }
    >
      <DetailsFields details={edit @draft}/>
      <FormButtons submit="Save" on.cancel={on.close()}/>
    </form>
  </FormDialog>
}

view DetailsFields(edit details: Draft<Details>) {
  <Field
    label="Title"
    value={edit @details.title}
    placeholder="Offshore quake, night shift"
    required
  />
  <TextField
    label="Briefing for the players"
    value={edit @details.briefing}
    placeholder="Set the scene. Every player can read this, so give no facts away."
  />
}
