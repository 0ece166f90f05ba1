// One meaning's spellings as slips of paper, which an editor sorts into a box for each word.
import calls { Seen }
import icons { Icon }
import extra/sortable
import widgets/menus
import widgets/toasts
import ../../share/likeness
import ../../share/words { Grouping, Headword }
import ../../src/grouping { Board, Slip }
import ./spellings { WordChip }
import ./word_menu { RenameWordDialog, WordMenu }

// `seen` is what the editor was looking at. The server refuses a change, or its undoing, if the
// grouping is no longer that.
action regroup(meaning_id: Text, seen: Grouping, next: Grouping, news: Text) {
  overlap if running

  // allow(unchecked-edit): a slip is dropped among the others as they are at that moment.
  await Server.grouping.regroup(meaning_id, Seen.of(seen), next)
  if await toasts.show_with_button(news, "Undo", duration: 6s) {
    // allow(unchecked-edit): `next` is what this step saved, so a later change stops the undo.
    await Server.grouping.regroup(meaning_id, Seen.of(next), seen)
  }
}

pub view WordBoard(saved: Board) {
  live id = saved.meaning.id

  // The dialog is kept here, so that it stays open if its word moves to another box.
  var renaming: Headword? = none

  // A change shows at once, and goes back if the server refuses it.
  live latest = Board {
    ..saved,
    grouping: Server.grouping.regroup.pending_for(@id)?.next else saved.grouping,
  }

  // A held slip keeps its place among the boxes, so those stand still until it's put down.
  var when_lifted: Board? = none
  live shown = @when_lifted else @latest
  live grouped = @shown.grouping
  live headwords = headwords_in_order(@shown.slips, @grouped)
  live boxes = sorted_into_boxes(@shown.slips, @grouped, @headwords)
  live board = sortable.board(
    @boxes,
    slip => slip.spelling,
    slip => slip.spelling,
    flow: :across,
    on.move: drop(value),
  )

  live is_holding = @board.holding is not none

  task stand_still {
    restart on @is_holding

    @when_lifted = if @is_holding { @latest } else { none }
  }

  fn move(spelling: Str, to: Headword?) {
    if @grouped.get(spelling) == to { return }
    news = if to is some(word) {
      "Grouped “{spelling}” as {word}"
    } else {
      "Ungrouped “{spelling}”"
    }

    regroup(@id, @grouped, words.moved(@grouped, spelling, to), news)
  }

  fn rename(from: Str, to: Headword, news: Str) {
    regroup(@id, @grouped, words.renamed(@grouped, from, to), news)
  }

  fn drop(dropped: sortable.Move<Text>) {
    box = dropped.to.list
    is_last_box = box > @headwords.size
    move(
      dropped.id,
      if is_last_box { words.own_headword(@grouped, dropped.id) } else { @headwords.get(box - 1) },
    )
  }

  for box in 0..@boxes.size key box {
    headword = @headwords.get(box - 1)
    name = headword else if box == 0 { "Not grouped yet" } else { "New word" }
    <div class="box" class.loose={headword is none}>
      <h2>
        if headword is none {
          {name}
        } else {
          <WordChip number={box - 1} word_count={@headwords.size}>{name}</WordChip>
        }
      </h2>
      <sortable.Column class="slips" board={@board} index={box} label={name}>
        view row(slip) {
          <SlipCard
            slip={slip}
            grouped={@grouped}
            headwords={@headwords}
            on.move={move(slip.spelling, value)}
          />
        }
      </sortable.Column>
      if headword is some(word) {
        <WordMenu
          key={word}
          word={word}
          headwords={@headwords}
          on.rename={@renaming = word}
          on.merge={rename(word, value, "Merged {word} into {value}")}
        />
      }
    </div>
  }
  if @renaming is some(word) {
    <RenameWordDialog
      word={word}
      grouped={@grouped}
      on.rename={rename(word, value, "Renamed {word} to {value}")}
      on.close={@renaming = none}
    />
  }
}

// The slips come in the order of the valley, so the words do too.
fn headwords_in_order(slips: [Slip], grouped: Grouping) -> List<Headword> {
  var headwords = List<Headword>()
  for slip in slips {
    if grouped.get(slip.spelling) is some(word) and not headwords.has(word) { headwords.push(word) }
  }

  headwords
}

// The first box has the ungrouped slips. The last is empty, and a drop there starts a new word.
fn sorted_into_boxes(slips: [Slip], grouped: Grouping, headwords: [Headword]) -> List<List<Slip>> {
  var boxes = headwords.map(word => slips.filter(slip => grouped.get(slip.spelling) == word))
  boxes.insert(0, slips.filter(slip => not grouped.has(slip.spelling)))
  boxes.push([])
  boxes
}

view SlipCard(slip: Slip, grouped: Grouping, headwords: [Headword], on.move: Headword?) {
  live current = grouped.get(slip.spelling)

  <div class="slip">
    <div>
      <span class="spelling" lang="gsw">{slip.spelling}</span>
      <small>
        if slip.heard_in.is_empty() { "Withdrawn or set aside" } else { {slip.heard_in.join(", ")} }
      </small>
    </div>
    if @current is none and likeness.suggestion(grouped, slip.spelling) is some(likely) {
      <button
        class="small"
        aria-label="Group {slip.spelling} as {likely}"
        data-tip="It looks like this word"
        on.click={on.move(likely)}
      >
        <Icon name={icons.corner_right_down}/>"{likely}?"
      </button>
    }
    <menus.Menu class="ghost icon" aria-label="Group {slip.spelling}">
      view label() { <Icon name={icons.chevron_down}/> }
      for word in headwords if @current != word {
        <menus.MenuItem on.click={on.move(word)}>"Same word as {word}"</menus.MenuItem>
      }
      own = words.own_headword(grouped, slip.spelling)
      if @current != own {
        <menus.MenuItem on.click={on.move(own)}>"A word of its own"</menus.MenuItem>
      }
      if @current is not none {
        <menus.MenuItem on.click={on.move(none)}>"Ungroup"</menus.MenuItem>
      }
    </menus.Menu>
  </div>
}
