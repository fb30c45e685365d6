// A desk can't be opened without a signal, so it mustn't be left by accident.
import test_tabs { BrowserTab }
import server/scenarios { becomes_true, wait }
import ./desk { logged }
import ./helpers { River, river, wait_until }
import ./main { play }

with scenarios, test_tabs

const question = "This desk has no signal, and can't be opened again without one. Leave it?"

// Tim comes to Bridge from the list of checkpoints, so that Back has somewhere to go.
fn open_bridge(race: River) -> BrowserTab {
  tab = race.tim.open_tab("/races/{race.id}/timing")
  tab.click("Bridge")
  tab
}

test "a desk without signal asks before it's left, and works as before if he stays" {
  set_time_limit(4m)
  play(() => {
    race = river()
    wait_until("10:49")
    tab = open_bridge(race)
    wait_until("10:50")
    tab.set_network(:offline)
    wait_until("10:55")
    for link in ["Change checkpoint", "Standings", "Races"] { tab.click(link) }
    tab.back()
    expect tab.browser_messages() == List.filled(4, Text(question))

    wait_until("11:00")
    tab.click("Record bib 1, Ann")
    tab.set_network(:ok)
    expect becomes_true(1m, () => logged(tab) == ["1:00:00"])
    wait(1m)
    tab.click("Change checkpoint")
    expect tab.is_visible("Which checkpoint are you at?") and tab.browser_messages().size == 4
  })
}
