// The example in README.md, step by step. Change the two together.
import test_tabs { css, open_tab }
import server/scenarios
import ./account { join_by_form, sign_in_by_form }
import ./desk_helpers { type_time }
import ./main { play }
import ./results { column }

with scenarios, test_tabs

test "a whole race in five minutes gives Ann a score of 0:10" {
  play(() => {
    you = open_tab("/")
    sign_in_by_form(you, "admin", "a-password")
    you.click("New race")
    you.type("Name of the race", "Garden Dash")
    you.type("Place", "Home")
    you.type("Start", "2027-03-02T10:00")
    you.click("10 km")
    for row in [2, 1] { you.click("Remove checkpoint {row}") }
    you.type("Name of checkpoint 1", "Bridge")
    you.type("Km to checkpoint 1", "0.1")
    you.type("Km to checkpoint 2", "0.2")
    you.click("Create the race")

    ann = open_tab("/", browser: "private")
    join_by_form(ann, "Ann")
    ann.click(css("a", showing: "Garden Dash"))
    ann.click("Predict and enter")
    for name in ["Bridge", "Finish"] { ann.type("Time to {name}", "0:30") }
    ann.click("Seal and enter")
    expect ann.is_visible("You're in, with bib 1")

    for target in ["Manage", "Start now", "Start the race", "Timing", "Bridge"] {
      you.click(target)
    }

    type_time(you, "1", "0:25")
    for target in ["Change checkpoint", "Finish"] { you.click(target) }
    type_time(you, "1", "1:00")
    for target in ["Manage", "Make the results final", "Make them final", "Standings"] {
      you.click(target)
    }

    expect you.is_visible("Final results") and you.texts(css(".runner")) == ["Ann"]
    expect column(you, 1) == ["1st"] and column(you, 3) == ["0:10"]
    you.click(css(".podium a"))
    expect you.texts(css(".error-label")) == ["−0:05", "+0:05"]
  })
}
