// The editor's queue of meanings, beside the one whose spellings they're grouping.
import router
import ../../src/grouping { Pile }
import ./layout { Shell }
import ./word_board { WordBoard }

view QueueLayout(children: view()) in Shell {
  live piles = await Server.grouping.piles()

  <main class="split">
    <section aria-label="Meanings">
      <ul class="list">
        for pile in @piles.sorted_by(it => it.ungrouped_count == 0) { <PileLink pile={pile}/> }
      </ul>
    </section>
    children()
  </main>
}

view PileLink(pile: Pile) {
  <li>
    <a
      href="/grouping/{pile.id}"
      aria-label="Group {pile.gloss}"
      aria-current={if router.segments().last() == pile.id { "page" }}
    >
      <div>
        <span class="gloss">{pile.gloss}</span>
        <small>{pile.word_count.with_noun("word", "words")}</small>
      </div>
      if pile.ungrouped_count > 0 {
        <span class="badge warning">"{pile.ungrouped_count} to group"</span>
      }
    </a>
  </li>
}

view QueueScreen() at "/grouping" in QueueLayout {
  live piles = await Server.grouping.piles()
  live waiting = @piles.sum(pile => pile.ungrouped_count)

  <title>"Grouping"</title>
  <div class="queue-summary">
    <div class="empty">
      <h1>
        if @waiting == 0 {
          "Every spelling is grouped"
        } else {
          "{@waiting.with_noun("spelling is", "spellings are")} waiting"
        }
      </h1>
      <p>"A spelling only counts on the chart once you've said which word it is."</p>
      if @piles.first_where(pile => pile.ungrouped_count > 0) is some(first) {
        <a class="button primary" href="/grouping/{first.id}">"Begin with “{first.gloss}”"</a>
      }
    </div>
  </div>
}

view GroupingScreen(id: Text) at "/grouping/{id}" in QueueLayout {
  live board = await Server.grouping.board(id)
  live piles = await Server.grouping.piles()

  <title>"Grouping “{@board.meaning.wording.gloss}”"</title>
  <article>
    <header class="row">
      <h1>{@board.meaning.wording.gloss}</h1>
      <a class="button ghost end" href="/words/{id}">"Answers and notes"</a>
      if @piles.first_where(pile => pile.ungrouped_count > 0 and pile.id != id) is some(next) {
        <a class="button" href="/grouping/{next.id}">"Next: {next.gloss}"</a>
      }
    </header>
    <p class="muted">
      "Drag together the spellings that are really one word, or use their menus. What the fieldworkers wrote stays as it is."
    </p>
    <div class="stack" style.--gap="0.5rem"><WordBoard saved={@board}/></div>
  </article>
}
