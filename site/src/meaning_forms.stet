// The dialogs that add a meaning and reword one.
import editing { Draft }
import widgets/toasts
import ../../share/topics { Topic }
import ../../src/meanings { ListedMeaning }
import ../../src/rows { Wording }
import ./layout { Field, FormDialog, SaveOrCancel }

pub view NewMeaningDialog(on.close) {
  var draft = Draft<Wording>.blank()

  <FormDialog label="New meaning" on.close={on.close()}>
    <form
      edits={edit @draft}
      key={1}
      on.submit={
        _ = await Server.meanings.add(form)
        form.reset()
        toasts.show("Added to the questionnaire", kind: :success)
        on.close()
      }
    >
      <h2>"New meaning"</h2>
      <WordingFields wording={edit @draft}/>
      <SaveOrCancel on.cancel={on.close()}/>
    </form>
  </FormDialog>
}

pub view RewordDialog(meaning: ListedMeaning, on.close) {
  var draft = Draft.of(meaning.wording)

  <FormDialog label="Reword the meaning" on.close={on.close()}>
    <form
      edits={edit @draft}
      key={meaning.id}
      on.submit={
        await Server.meanings.reword(meaning.id, form)
        on.close()
      }
    >
      <h2>"Reword the meaning"</h2>
      <WordingFields wording={edit @draft}/>
      <SaveOrCancel on.cancel={on.close()}/>
    </form>
  </FormDialog>
}

view WordingFields(edit wording: Draft<Wording>) {
  <Field label="Meaning" value={edit @wording.gloss} placeholder="apple core" required autofocus/>
  <Field label="Standard German (optional)" value={edit @wording.german} lang="de"/>
  <label>
    "Topic"
    <select value={edit @wording.topic}>
      for topic in Topic.all { <option value={topic.name}>{topic.label}</option> }
    </select>
  </label>
  <div>
    <label>
      "How to ask (optional)"
      <textarea value={edit @wording.prompt}></textarea>
      <small>"A question that doesn't put a word in the speaker's mouth."</small>
    </label>
  </div>
}
