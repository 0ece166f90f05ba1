// The editor's list of villages, from the head of the valley to its mouth.
import ../../src/villages
import ./layout { Shell }

view VillagesScreen() at "/villages" in Shell {
  live listed = await Server.villages.list()

  <title>"Villages"</title>
  <main class="flow">
    <h1>"Villages"</h1>
    if @listed.is_empty() { <p class="empty">"There are no villages yet."</p> }
    <ul class="list">
      for village in @listed { <li class="village-name">{village.name}</li> }
    </ul>
    <NewVillageForm/>
  </main>
}

view NewVillageForm() {
  <form
    class="row"
    on.submit={
      _ = await Server.villages.add(form)
      form.reset()
    }
  >
    <div>
      <input
        name="name"
        aria-label="New village"
        placeholder="New village"
        required
        autocomplete="off"
      />
    </div>
    <button class="primary">"Add village"</button>
  </form>
}
