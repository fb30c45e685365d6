// A timekeeper aims at a tile before it's tapped, so it has to stay where it is. These tests
// measure the page, and so run in Chromium.
import calls { Edit }
import test_tabs { BoundingBox, BrowserTab, css }
import server/scenarios { becomes_true, wait }
import ../share/clock { clock_text }
import ./desk_helpers { open_desk, states, type_time }
import ./helpers { River, bridge, correcting, mill, recording, river, river_at, wait_until }
import ./main { play }
import ./organizing

with scenarios, test_tabs

// Where each tile is on the page, however that's scrolled, at each of these widths.
fn places(tab: BrowserTab, widths: [Int]) -> List<List<BoundingBox>> {
  widths.map(width => {
    tab.resize(width, 844)
    expect not tab.overflows_horizontally(css(".tile, .tile .state"))
    top = tab.bounding_box(css("html")).y
    tab.bounding_boxes(css(".tile")).map(box => BoundingBox { ..box, y: box.y - top })
  })
}

const usual_widths = [320, 375, 390, 412, 768, 1280]

test "sixty tiles stay put as their times become unsaved, saved, too fast and missed" {
  set_time_limit(4m)
  (time_of_day, time) = each(("11:01", "1:01:00"), ("22:01", "12:01:00"))
  play(() => {
    River { id, olga, tim, .. } = river_at(time_of_day, runners: 60)
    tab = open_desk(tim, id, bridge)
    first = places(tab, usual_widths)

    tab.set_network(:offline)
    for runner in ["1, Ann", "4, Runner4", "7, Runner7"] { tab.click("Record bib {runner}") }
    expect states(tab).count(it => it == "{time} unsaved") == 3
    expect places(tab, usual_widths) == first
    wait(2m)
    expect places(tab, usual_widths) == first

    tab.set_network(:ok)
    expect becomes_true(1m, () => states(tab).count(it => it == time) == 3)
    expect places(tab, usual_widths) == first

    olga.send(recording(id, bridge, 2, "15:00"))
    expect becomes_true(1m, () => states(tab)[1] == "15:00, too fast?")
    expect places(tab, usual_widths) == first

    olga.send(recording(id, mill, 3, "1:00:00"))
    expect becomes_true(1m, () => states(tab)[2] == "Missed")
    expect places(tab, usual_widths) == first
  })
}

// What's above the tiles only wraps at a few widths, which depend on its words.
const many_widths = List.filled_by(65, i => if i < 32 { 320 + 5 * i } else { 480 + 25 * (i - 32) })

test "at any width and any hour, nothing that becomes of a time moves a tile or is cut off" {
  set_time_limit(4m)

  // The race clock gains a digit during each of these, and so does the count of who's timed.
  (hours, checkpoint_name) = each((1, "Bridge"), (10, "The old railway bridge"), (100, "The weir"))
  play(() => {
    River { id, olga, tim, .. } = river(runners: 12)
    details = olga.send(Server.organizing.details_of(id))
    var renamed = copy details
    renamed.checkpoints[0].name = checkpoint_name
    _ = olga.send(Server.organizing.update(id, Edit.of(details, renamed)))
    wait_until("10:59")
    wait(1h * (hours - 1))
    tab = open_desk(tim, id, bridge)
    first = places(tab, many_widths)

    // Times are saved, flagged, missed, refused and removed.
    late = clock_text(hours * 3600 - 120)
    for bib in 2..=11 {
      olga.send(recording(id, bridge, bib, if bib == 2 { "15:00" } else { late }))
    }

    olga.send(recording(id, mill, 12, late))
    type_time(tab, "33", late)
    expect becomes_true(1m, () => states(tab)[11] == "Missed" and tab.is_visible("10 of 12 timed"))
    expect places(tab, many_widths) == first

    _ = olga.send(correcting(id, bridge, 3, late, ""))
    expect becomes_true(1m, () => tab.is_visible("9 of 12 timed"))
    tab.set_network(:offline)
    wait(1m)
    tab.click("Record bib 1, Ann")
    wait(1m)
    expect states(tab)[0].starts_with("{hours}:00:") and states(tab)[0].ends_with("unsaved")
    expect places(tab, many_widths) == first
  })
}

test "nor does the form's message about a mistyped time" {
  set_time_limit(2m)
  play(() => {
    River { id, tim, .. } = river_at("11:01")
    tab = open_desk(tim, id, bridge)
    first = places(tab, usual_widths)
    for (bib, time) in [("1", "57:30.25"), ("", "57:30"), ("x", "57")] {
      type_time(tab, bib, time)
      expect tab.is_visible(css(".field-error")) and places(tab, usual_widths) == first
    }
  })
}
