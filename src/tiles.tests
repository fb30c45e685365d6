// A timekeeper aims at a tile before it's tapped, so it has to stay where it is. These tests
// measure the page, and so run in Chromium.
import test_tabs { BoundingBox, BrowserTab, css }
import server/scenarios { becomes_true, wait }
import ./desk { states }
import ./helpers { River, enter, recording, river, steady, wait_until }
import ./main { play }

with scenarios, test_tabs

// Where each tile is on the page, however that's scrolled, at each of these widths.
fn places(tab: BrowserTab, widths: [Int]) -> List<List<BoundingBox>> {
  widths.map(width => {
    tab.resize(width, 844)
    expect not tab.overflows_horizontally(css(".tile, .tile .state"))
    top = tab.bounding_box(css("html")).y
    tab.bounding_boxes(css(".tile")).map(box => BoundingBox { ..box, y: box.y - top })
  })
}

const usual_widths = [320, 375, 390, 412, 768, 1280]

test "sixty tiles stay put as their times become unsaved, saved, too fast and missed" {
  set_time_limit(4m)
  (time_of_day, time) = each(("11:01", "1:01:00"), ("22:01", "12:01:00"))
  play(() => {
    River { id, olga, tim, .. } = river()
    for bib in 3..=60 { _ = enter("Runner{bib}", id, steady) }
    wait_until(time_of_day)
    tab = tim.open_tab("/races/{id}/timing/1")
    first = places(tab, usual_widths)

    tab.set_network(:offline)
    for runner in ["1, Ann", "4, Runner4", "7, Runner7"] { tab.click("Record bib {runner}") }
    expect states(tab).count(it => it == "{time} unsaved") == 3
    expect places(tab, usual_widths) == first
    wait(2m)
    expect places(tab, usual_widths) == first

    tab.set_network(:ok)
    wait(5s)
    tab.click("Send again")
    expect becomes_true(1m, () => states(tab).count(it => it == time) == 3)
    expect places(tab, usual_widths) == first

    olga.send(recording(id, 0, 2, "15:00"))
    expect becomes_true(1m, () => states(tab)[1] == "15:00, too fast?")
    expect places(tab, usual_widths) == first

    olga.send(recording(id, 1, 3, "1:00:00"))
    expect becomes_true(1m, () => states(tab)[2] == "Missed")
    expect places(tab, usual_widths) == first
  })
}
