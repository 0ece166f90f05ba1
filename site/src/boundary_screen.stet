// The words behind one bar of the chart.
import fields
import icons { Icon }
import extra/data_table
import widgets/tabs
import ../../src/boundaries { Boundary, Contrast, Evidence }
import ../../src/compare { Form, Tally, Verdict }
import ./chart
import ./earlier_name_lines { AskedAs, RecordedAs }
import ./layout { Shell }
import ./spellings { Spellings }

view BoundaryScreen(
  upper_id: Text,
  lower_id: Text,
  edit show: Verdict = :different,
) at "/boundaries/{upper_id}/{lower_id}" in Shell {
  live evidence = await Server.boundaries.evidence(upper_id, lower_id)
  live boundary = @evidence.boundary
  live title = "{@boundary.upper.name} – {@boundary.lower.name}"

  <title>{@title}</title>
  <main class="flow">
    <header>
      <hgroup><h1>{@title}</h1><p>{summary(@boundary.tally)}</p></hgroup>
      <NeighborLinks evidence={@evidence}/>
    </header>
    // These aren't in the table's header, since a phone doesn't show that.
    for place in [@boundary.upper, @boundary.lower] if @evidence.earlier.recorded_as.has(place.id) {
      <p><b>{place.name}</b><RecordedAs earlier={@evidence.earlier} village_id={place.id}/></p>
    }
    <tabs.Tabs
      id="verdicts"
      aria-label="Meanings"
      items={Verdict.all}
      selected={@show}
      on.select={@show = value}
    >
      view label(verdict) {
        match verdict {
          :different => "Different ({@boundary.tally.different})"
          :same => "Shared ({@boundary.tally.same})"
          :unknown => "Not compared ({@boundary.tally.unknown})"
        }
      }
    </tabs.Tabs>
    <tabs.Panel id="verdicts">
      <Contrasts key={@show} evidence={@evidence} verdict={@show}/>
    </tabs.Panel>
  </main>
}

fn summary(tally: Tally) -> Text {
  compared = chart.compared(tally)
  if compared == 0 {
    return "No meaning has a grouped answer in both villages yet."
  }

  "They differ on {tally.different} of the {compared.with_noun("meaning", "meanings")} that can be compared."
}

view NeighborLinks(evidence: Evidence) {
  <nav class="row" aria-label="Other boundaries">
    Boundary { upper, lower, .. } = evidence.boundary
    if evidence.previous is some(previous) {
      <a class="button" href="/boundaries/{previous.id}/{upper.id}">
        <Icon name={icons.arrow_left}/>"Up the valley"
      </a>
    }
    if evidence.next is some(next) {
      <a class="button" href="/boundaries/{lower.id}/{next.id}">
        "Down the valley"<Icon name={icons.arrow_right}/>
      </a>
    }
  </nav>
}

data Row { contrast: Contrast }

Row is fields.Fields

view Contrasts(evidence: Evidence, verdict: Verdict) {
  live rows =
    evidence.contrasts.filter(it => it.verdict == verdict).map(contrast => Row { contrast })
  live columns = [
    data_table.column("contrast.gloss", "Meaning"),
    data_table.column("upper", evidence.boundary.upper.name, cell_class: "wrap", has_data: false),
    data_table.column("lower", evidence.boundary.lower.name, cell_class: "wrap", has_data: false),
    data_table.column("remark", "Why", cell_class: "wrap", has_data: false),
  ]
  live table = data_table.table(@rows, row => row.contrast.meaning_id, @columns)

  <data_table.Table table={@table} label="Words on either side" empty="There are none here.">
    view cell(row, field) {
      contrast = row.contrast
      match field {
        "upper" => <Spellings forms={contrast.upper}/>
        "lower" => <span class.changes={verdict is :different}>
          <Spellings forms={contrast.lower}/>
        </span>
        "remark" => <span class="remark muted">{remark(evidence.boundary, contrast)}</span>
        else => <span>
          <a class="gloss" href="/words/{contrast.meaning_id}">{contrast.gloss}</a> <small
            class="muted"
            lang="de"
          >
            " {contrast.german}"
          </small>
          <AskedAs earlier={evidence.earlier} meaning_id={contrast.meaning_id}/>
        </span>
      }
    }
  </data_table.Table>
  if @table.page_count > 1 { <data_table.Footer table={@table}/> }
}

fn remark(boundary: Boundary, contrast: Contrast) -> Text {
  (upper, lower) = (spellings.words_of(contrast.upper), spellings.words_of(contrast.lower))
  match contrast.verdict {
    :different => {
      may_change = (contrast.upper + contrast.lower).any(form => form.word is none)
      caution = if may_change { ". An ungrouped spelling may change that" } else { "" }
      "{upper.join(" or ")} gives way to {lower.join(" or ")}{caution}"
    }
    :same => "Both have the word {upper.filter(word => lower.has(word)).join(" and ")}"
    :unknown => {
      sides = [lack(boundary.upper.name, contrast.upper), lack(boundary.lower.name, contrast.lower)]
      sides.filter_map(side => side).join(". ")
    }
  }
}

// What keeps a village from being compared, if anything does.
fn lack(village: Str, forms: [Form]) -> Text? {
  if forms.is_empty() { return "No answer from {village}" }
  if forms.all(form => form.word is none) { return "Not grouped yet for {village}" }
  none
}
