// The dialogs in which a fieldworker writes down what they heard, and an editor sets that aside.
import calls
import editing { Draft }
import widgets/toasts
import ../../src/answers { Heard, ShownAnswer }
import ../../src/asides
import ../../src/rows { Question, Reason, Wording }
import ./layout { Field, FormDialog, SaveOrCancel }

pub view RecordDialog(question: Question, wording: Wording, on.close) {
  live decision = calls.deciding_on(question)
  var draft = Draft<Heard>.blank()

  <FormDialog label="Record an answer" on.close={on.close()}>
    <form
      edits={edit @draft}
      key={(question.village_id, question.meaning_id)}
      on.submit={
        _ = await Server.answers.record(@decision.seen, form)
        form.reset()
        toasts.show("Recorded “{question.gloss}” in {question.village}", kind: :success)
        on.close()
      }
    >
      <hgroup>
        <h2>"“{question.gloss}” in {question.village}"</h2>
        <p>{wording.prompt}</p>
      </hgroup>
      <HeardFields heard={edit @draft}/>
      <SaveOrCancel on.cancel={on.close()}/>
    </form>
  </FormDialog>
}

pub view CorrectDialog(answer: ShownAnswer, on.close) {
  // allow(unchecked-edit): a saved answer never changes, and the server refuses a second correction.
  var draft = Draft.of(answer.heard)

  <FormDialog label="Correct an answer" on.close={on.close()}>
    <form
      edits={edit @draft}
      key={answer.id}
      on.submit={
        _ = await Server.answers.correct(answer.id, form)
        form.reset()
        on.close()
      }
    >
      <hgroup>
        <h2>"“{answer.asked.gloss}” in {answer.asked.village}"</h2>
        <p>"What you first wrote stays in your notebook, marked as withdrawn."</p>
      </hgroup>
      <HeardFields heard={edit @draft}/>
      <SaveOrCancel on.cancel={on.close()}/>
    </form>
  </FormDialog>
}

pub view SetAsideDialog(answer: ShownAnswer, on.close) {
  var draft = Draft<Reason>.blank()

  <FormDialog label="Set an answer aside" on.close={on.close()}>
    <form
      edits={edit @draft}
      key={answer.id}
      on.submit={
        await Server.asides.set_aside(answer.id, form)
        form.reset()
        on.close()
      }
    >
      <hgroup>
        <h2>"Set aside “{answer.heard.spelling}” in {answer.asked.village}"</h2>
        <p>
          "It counts nowhere until it's brought back. Its author and the team see your name and your reason, and readers don't."
        </p>
      </hgroup>
      <Field label="Reason" value={edit @draft} required autofocus autocomplete="off"/>
      <SaveOrCancel on.cancel={on.close()}/>
    </form>
  </FormDialog>
}

// Letters from Dieth's spelling and the IPA, which keyboards lack.
const special_letters: List<Text> = [
  "ä", "ö", "ü", "à", "è", "ì", "ò", "ù", "ǜ", "ə", "æ", "ɔ", "ŋ", "ʃ", "χ", "ː",
]

view HeardFields(edit heard: Draft<Heard>) {
  var selection: (Int, Int)? = none

  fn insert(letter: Str) {
    typed = Text(@heard.spelling.text())
    (start, end) = @selection else (typed.size, typed.size)
    before = "{typed.first_bytes(start)}{letter}"
    editing.enter(edit @heard.spelling, "{before}{typed[typed.first_bytes(end).size..]}")
    @selection = (before.size, before.size)
    Window.focus("spelling")
    Window.place_caret("spelling", before)
  }

  <div>
    <label>
      "Spelling, as you heard it"
      // A phone would otherwise correct the dialect to the standard language.
      <input
        id="spelling"
        lang="gsw"
        value={edit @heard.spelling}
        required
        autofocus
        autocomplete="off"
        autocapitalize="off"
        autocorrect="off"
        spellcheck="false"
        on.input={@selection = event.selection}
        on.selectionchange={@selection = event.selection}
      />
    </label>
  </div>
  <div class="letters" role="group" aria-label="Special letters">
    for letter in special_letters {
      <button type="button" on.click={insert(letter)}>{letter}</button>
    }
  </div>
  <div>
    <label>
      "Field note (optional)"
      <textarea value={edit @heard.note}></textarea>
      <small>"Who said it, or how sure they were. Readers don't see this."</small>
    </label>
  </div>
}
