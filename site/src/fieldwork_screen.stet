// The gaps that are most worth filling, in the whole valley or in the village where someone is.
import icons { Icon }
import extra/data_table/pagination { Pagination }
import ../../src/fieldwork { Agenda, OpenQuestion }
import ../../src/word_list
import ./answer_forms { RecordDialog }
import ./layout { Shell }
import ./sheet_intake { SheetIntake }

view FieldworkScreen(village: Text? = none, edit page: Int = 1) at "/fieldwork" in Shell {
  live agenda = await Server.fieldwork.agenda(village, @page)
  live place = @agenda.coverage.first_where(it => it.place.id == village)?.place

  // The dialog is kept here, so that it stays open if someone else fills its gap meanwhile.
  var asking: OpenQuestion? = none

  <title>"Fieldwork"</title>
  <main class="flow">
    <header>
      <hgroup>
        <h1>
          if @place is some(place) {
            "What to ask in {place.name}"
          } else {
            "Gaps most worth filling"
          }
        </h1>
        <p>
          "{@agenda.gap_count.with_noun("question has", "questions have")} no answer. Those that would add most to the chart come first."
        </p>
      </hgroup>
      <div class="row">
        if @place is some(place) {
          <a class="button" href="/field-sheet/{place.id}" download="{place.name}.csv">
            <Icon name={icons.download}/>"Download sheet"
          </a>
        }
        <a class="button" href="/fieldwork/notebook">"Your notebook"</a>
      </div>
    </header>
    <SheetIntake/>
    <div class="fieldwork">
      <VillagePicker agenda={@agenda} chosen={village}/>
      <div class="stack">
        if village is not none and @place is none {
          <p class="empty">"That village isn't being surveyed now."</p>
        } else if @agenda.questions.is_empty() {
          <p class="empty">"There's nothing to ask."</p>
        }
        <ol class="list">
          for open in @agenda.questions key key_of(open) {
            <GapRow open={open} on.ask={@asking = open}/>
          }
        </ol>
        if @agenda.page_count > 1 {
          <Pagination
            page={@agenda.page}
            page_count={@agenda.page_count}
            on.change={@page = value}
          />
        }
      </div>
    </div>
  </main>
  if @asking is some(opened) { <GapDialog opened={opened} on.close={@asking = none}/> }
}

// The gap may leave the list while this is open, so it looks up the question's names by itself.
view GapDialog(opened: OpenQuestion, on.close) {
  live meaning = Server.word_list.one(opened.question.meaning_id)
  live stop =
    @meaning?.stops.first_where(it => it.question.village_id == opened.question.village_id)

  <RecordDialog
    question={@stop?.question else opened.question}
    wording={@meaning?.wording else opened.wording}
    on.close={on.close()}
  />
}

fn key_of(open: OpenQuestion) -> Text { "{open.question.village_id} {open.question.meaning_id}" }

view VillagePicker(agenda: Agenda, chosen: Text?) {
  <nav aria-label="Villages">
    <a href="/fieldwork" aria-current={if chosen is none { "true" }}>
      "Whole valley"
    </a>
    for coverage in agenda.coverage key coverage.place.id {
      <a
        href="/fieldwork?village={coverage.place.id}"
        aria-current={if chosen == coverage.place.id { "true" }}
        aria-label="{coverage.place.name}: {coverage.answered} of {agenda.meaning_count} answered"
      >
        <span>{coverage.place.name}</span>
        <small class="covered">"{coverage.answered} of {agenda.meaning_count}"</small>
        <span class="track">
          <span style.width="{coverage.answered * 100 / max(agenda.meaning_count, 1)}%"></span>
        </span>
      </a>
    }
  </nav>
}

view GapRow(open: OpenQuestion, on.ask) {
  live question = open.question

  <li>
    <div>
      <p class="gap"><b>{@question.gloss}</b>" in {@question.village}"</p>
      <p class="reason" class.hides-change={open.worth is :pins_a_change | :narrows_a_change}>
        {reason(open)}
      </p>
    </div>
    <button aria-label="Record {@question.gloss} in {@question.village}" on.click={on.ask()}>
      "Record"
    </button>
  </li>
}

fn reason(open: OpenQuestion) -> Text {
  both = "{open.above else ""} and {open.below else ""}"
  match open.worth {
    :pins_a_change => "{both} differ. This answer would show where the word changes."
    :narrows_a_change => "The word changes somewhere between {both}."
    :two_comparisons => "It could be compared with both neighbors."
    :one_comparison => "It could be compared with one neighbor."
    :no_comparison => "No neighbor has a grouped answer yet."
  }
}
