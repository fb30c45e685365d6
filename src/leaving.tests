// A desk can't be opened without a signal, so it mustn't be left by accident. Tim comes to
// his from the list of checkpoints, so that Back has somewhere to go.
import test_server
import test_tabs { css }
import server/scenarios { becomes_true, wait }
import ./desk_helpers { Outage, logged, open_checkpoints, open_desk }
import ./helpers { bridge, river_at, wait_until }
import ./main { play }

with scenarios, test_tabs

const question = "This desk has no signal, and can't be opened again without one. Leave it?"

test "a desk without signal asks before it's left, and works as before if he stays" {
  set_time_limit(4m)
  play(() => {
    race = river_at("10:49")
    tab = open_checkpoints(race.tim, race.id)
    tab.click("Bridge")
    wait_until("10:50")
    tab.set_network(:offline)
    wait_until("10:55")
    for link in ["Change checkpoint", "Standings", "Races"] { tab.click(link) }
    tab.back()
    expect tab.browser_messages() == List.filled(4, Text(question))

    wait_until("11:00")
    tab.click("Record bib 1, Ann")
    tab.set_network(:ok)
    expect becomes_true(1m, () => logged(tab) == ["1:00:00"])
    wait(1m)
    tab.click("Change checkpoint")
    expect tab.is_visible("Which checkpoint are you at?") and tab.browser_messages().size == 4
  })
}

type Pause = Int where 0 <= it <= 70  // in seconds

test "in any outage, every way out of a desk asks within 20 seconds, and none asks with a signal" (
  outage: Outage,
  lost_after: Pause,
  noticed_for: Pause,
) {
  set_time_limit(4m)
  play(() => {
    race = river_at("11:00")
    tab = open_checkpoints(race.tim, race.id)
    tab.click("Bridge")
    desk = tab.address()
    wait(1s * lost_after)
    outage.begin(tab)
    wait(20s + 1s * noticed_for)

    links = tab.texts(css("a"))
    for link in links { tab.click(css("a", text: link)) }
    tab.back()
    expect tab.address() == desk and tab.is_enabled("Record bib 1, Ann")
    expect tab.browser_messages() == List.filled(links.size + 1, Text(question))

    outage.end(tab)
    wait(30s)
    for link in links {
      tab.click(css("a", text: link))
      expect tab.address() != desk
      tab.visit(desk)
    }

    tab.reload()
    expect tab.browser_messages().size == links.size + 1
  })
}

test "it asks within 20 seconds even if its last waiting time is discarded meanwhile" {
  play(() => {
    race = river_at("11:00")
    tab = open_desk(race.tim, race.id, bridge)
    tab.set_network(:lost_request(test_server.every_time), only: "/record_press")
    wait(7s)
    tab.click("Record bib 1, Ann")
    wait(21s)

    // He discards it while the desk's check at 11:00:30 is going unanswered.
    Outage.silent.begin(tab)
    wait(5s)
    tab.click("Discard 1:00:07 for bib 1")
    wait(15s)
    tab.click("Change checkpoint")
    expect tab.browser_messages() == [question]
  })
}

test "a reload asks too, and he can leave if he means to" {
  is_reloaded = each(false, true)
  play(() => {
    race = river_at("11:00")
    tab = open_checkpoints(race.tim, race.id)
    tab.click("Bridge")
    tab.set_network(:offline)
    tab.set_allowed(:dialogs, true)
    if is_reloaded {
      tab.reload()
      expect tab.browser_messages() == ["Leave site?"]
    } else {
      tab.click("Change checkpoint")
      expect tab.browser_messages() == [question] and tab.address() == "/races/{race.id}/timing"
    }
  })
}
