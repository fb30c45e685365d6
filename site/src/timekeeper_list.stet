// Where an organizer chooses who times their race.
import avatar { Avatar }
import text_search
import widgets/combobox
import ../../src/people { Person }
import ../../src/timekeepers { Appointed }

pub view TimekeeperList(race_id: Str, appointed: [Appointed]) {
  live everyone = Server.people.list()

  <div class="card stack">
    <h2>"Timekeepers"</h2>
    if appointed.is_empty() {
      <p class="muted">"You can record times yourself, or appoint members who aren't running."</p>
    } else {
      <ul class="list" aria-label="Timekeepers" tabindex="-1">
        for timekeeper in appointed {
          <li>
            <Avatar name={timekeeper.name}/>
            <div class="name">{timekeeper.name}</div>
            if @everyone is some(all)
                and all.any(it => it.id == timekeeper.user_id and it.is_disabled) {
              <span class="badge danger">"Account disabled"</span>
            }
            <button
              class="ghost small"
              aria-label="Remove {timekeeper.name}"
              on.click={await Server.timekeepers.dismiss(race_id, timekeeper.user_id)}
            >
              "Remove"
            </button>
          </li>
        }
      </ul>
    }
    <AppointForm race_id={race_id} appointed={appointed} everyone={@everyone}/>
  </div>
}

view AppointForm(race_id: Str, appointed: [Appointed], everyone: List<Person>?) {
  var search = ""

  // Two members can have the same name, so each is shown with their address.
  live matches = everyone.map(all => {
    all
      .filter(person => not person.is_disabled and not appointed.any(it => it.user_id == person.id))
      .map(person => combobox.Option { value: person.id, label: "{person.name} ({person.email})" })
      .filter(option => text_search.contains(option.label, @search))
  })

  // allow(unchecked-edit): The form starts blank, and appointing someone replaces nothing.
  <form
    class="row"
    on.submit={
      await Server.timekeepers.appoint(race_id, form)
      form.reset()
      @search = ""
    }
  >
    <div>
      <combobox.SearchableSelect
        name="user_id"
        style.width="100%"
        aria-label="Member to appoint"
        placeholder="Find a member by name"
        options={@matches.map(found => found[..min(found.size, 50)].list())}
        on.search={@search = value}
        required
      />
    </div>
    <button>"Appoint"</button>
  </form>
}
