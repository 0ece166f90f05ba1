// The editor's list of villages, from the head of the valley to its mouth.
import calls { Seen }
import editing { Draft }
import icons { Icon }
import extra/sortable
import widgets/dialog
import widgets/menus
import ../../src/villages { ListedVillage }
import ./layout { Field, FormDialog, SaveOrCancel, Shell }

view VillagesScreen() at "/villages" in Shell {
  live listed = await Server.villages.list()

  <title>"Villages"</title>
  <main class="flow">
    <hgroup>
      <h1>"Villages"</h1>
      <p>"Drag them into the order in which you'd pass them. Each is compared with the next."</p>
    </hgroup>
    <div class="stack village-order">
      if @listed.is_empty() {
        <p class="empty">"There are no villages yet."</p>
      } else {
        <p class="valley-end"><Icon name={icons.mountain_snow}/>"Head of the valley"</p>
        <VillageOrder saved={@listed}/>
        <p class="valley-end"><Icon name={icons.sailboat}/>"Mouth of the valley"</p>
      }
      <NewVillageForm/>
    </div>
  </main>
}

view VillageOrder(saved: List<ListedVillage>) {
  // A move shows at once, and goes back if the server refuses it.
  live latest = match Server.villages.reorder.pending.last() {
    some(call) => saved.sorted_by(village => call.args.order.find(village.id) else saved.size)
    none => saved
  }

  // A held village keeps its place in the list, so the list stands still until it's put down.
  var when_lifted: List<ListedVillage>? = none
  live shown = @when_lifted else @latest
  live board =
    sortable.board([@shown], village => village.id, village => village.name, on.move: save(value))
  live is_holding = @board.holding is not none

  task stand_still {
    restart on @is_holding

    @when_lifted = if @is_holding { @latest } else { none }
  }

  fn save(move: sortable.Move<Text>) {
    seen = @shown.map(village => village.id)
    var order = copy seen
    move.apply(edit order, id => id)

    // allow(unchecked-edit): a row is dropped among the others as they are at that moment.
    Server.villages.reorder(Seen.of(seen), order)
  }

  <sortable.Column board={@board} index={0} label="Villages" by_handle_only>
    view row(village) { <VillageRow village={village}/> }
  </sortable.Column>
}

view VillageRow(village: ListedVillage) {
  live decision = calls.deciding_on(village)
  var is_renaming = false

  action delete() {
    skip if running

    if await dialog.confirm(
      "Delete {village.name}?",
      accept: "Delete village",
      is_destructive: true,
    ) {
      await Server.villages.delete(@decision.seen)
    }
  }

  <div class="row village" class.set-aside={village.is_set_aside}>
    <span class="village-name">{village.name}</span>
    if village.is_set_aside { <span class="badge">"Set aside, and not compared"</span> }
    <menus.Menu class="ghost icon end" aria-label="Change {village.name}">
      view label() { <Icon name={icons.ellipsis}/> }
      <menus.MenuItem on.click={@is_renaming = true}>"Rename"</menus.MenuItem>
      <menus.MenuItem on.click={Server.villages.set_aside(village.id, not village.is_set_aside)}>
        if village.is_set_aside { "Put back" } else { "Set aside" }
      </menus.MenuItem>
      <menus.MenuItem on.click={delete()}>"Delete"</menus.MenuItem>
    </menus.Menu>
  </div>
  if @is_renaming {
    <RenameDialog village={village} on.close={@is_renaming = false}/>
  }
}

view RenameDialog(village: ListedVillage, on.close) {
  var draft = Draft.of(village.name)

  <FormDialog label="Rename the village" on.close={on.close()}>
    <form
      edits={edit @draft}
      key={village.id}
      on.submit={
        await Server.villages.rename(village.id, form)
        on.close()
      }
    >
      <h2>"Rename the village"</h2>
      <Field label="Name" value={edit @draft} required autofocus/>
      <SaveOrCancel on.cancel={on.close()}/>
    </form>
  </FormDialog>
}

view NewVillageForm() {
  <form
    class="row"
    on.submit={
      _ = await Server.villages.add(form)
      form.reset()
    }
  >
    <div>
      <input
        name="name"
        aria-label="New village"
        placeholder="New village"
        required
        autocomplete="off"
      />
    </div>
    <button class="primary">"Add village"</button>
  </form>
}
