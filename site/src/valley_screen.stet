// The first screen: the chart, and the boundaries along which the most differences fall.
import icons { Icon }
import widgets/dialog
import ../../src/account
import ../../src/boundaries { Boundary, Valley }
import ../../src/sample
import ./chart { Chart }
import ./layout { Shell }
import ./spellings { Spellings }

view ValleyScreen() at "/" in Shell {
  live me = await Server.account.me()
  live valley = await Server.boundaries.valley()

  <main class="flow">
    if @valley.boundaries.is_empty() {
      <NoChartYet valley={@valley} may_edit={@me.may_edit}/>
    } else {
      <hgroup>
        <h1>{headline(@valley)}</h1>
        meanings = @valley.meaning_count.with_noun("meaning", "meanings")
        <p>
          "{@valley.places.size} villages from the head of the valley to its mouth, and {meanings}."
        </p>
      </hgroup>
      <Chart valley={@valley}/>
      <StrongestBoundaries valley={@valley}/>
    }
  </main>
}

fn headline(valley: Valley) -> Text {
  if valley.boundaries.all(it => chart.compared(it.tally) == 0) {
    return "There's nothing to compare yet"
  }

  most = chart.most_differences(valley)
  if most == 0 { return "No neighbors differ so far" }
  match valley.boundaries.filter(it => it.tally.different == most) {
    [only] => "The words change most between {only.upper.name} and {only.lower.name}"
    tied => "{tied.size} boundaries tie for the most differences"
  }
}

view StrongestBoundaries(valley: Valley) {
  live ranked =
    valley.boundaries.filter(it => it.tally.different > 0).sorted_by(it => -it.tally.different)

  if not @ranked.is_empty() {
    <h2>"Where the differences gather"</h2>
    <div class="columns">
      for boundary in @ranked[..min(@ranked.size, 3)] key boundary.upper.id {
        <BoundaryCard boundary={boundary}/>
      }
    </div>
  }
}

view BoundaryCard(boundary: Boundary) {
  <article class="card stack">
    <h3>"{boundary.upper.name} – {boundary.lower.name}"</h3>
    <ul class="examples">
      for example in boundary.examples {
        <li>
          <small>{example.gloss}</small>
          <div><Spellings forms={example.upper}/></div>
          <div><Spellings forms={example.lower}/></div>
        </li>
      }
    </ul>
    <a href={chart.address_of(boundary)}>
      "See {boundary.tally.different.with_noun("difference", "differences")}"
    </a>
  </article>
}

view NoChartYet(valley: Valley, may_edit: Bool) {
  <div class="empty">
    <Icon name={icons.mountain_snow}/>
    <h1>"The chart needs two villages"</h1>
    if may_edit {
      <p>"List the villages and the meanings to ask about. Then fieldworkers can begin."</p>
      <div class="row">
        <a class="button primary" href="/villages">"Add villages"</a>
        if valley.places.is_empty() and valley.meaning_count == 0 {
          <button on.click={await offer_sample()}>"Try a sample valley"</button>
        }
      </div>
    } else {
      <p>"An editor is still setting up the survey."</p>
    }
  </div>
}

fn offer_sample() {
  detail = "Its answers are invented, and are recorded in your name. Like all answers they can't be deleted, so don't load them on a server that's meant for real fieldwork."
  if await dialog.confirm("Load a sample valley?", detail: detail, accept: "Load the sample") {
    await Server.sample.load()
  }
}
