// Finds a runner by their bib or name.
import text_search
import widgets/combobox

const max_offered = 50

pub data Findable { bib: Int, label: Text }

pub fn Findable.new(bib: Int, name: Str) -> Findable {
  Findable { bib, label: "Bib {bib}, {name}" }
}

// It keeps what was typed while it isn't shown.
pub view RunnerSearch(label: Str, runners: [Findable], is_shown: Bool = true, on.pick: Findable) {
  var search = ""
  live matches = runners.filter(runner => text_search.contains(runner.label, @search))

  if not is_shown { return }
  <combobox.Combobox
    aria-label={label}
    placeholder="Find a runner by bib or name"
    text={@search}
    options={@matches[..min(@matches.size, max_offered)]}
    mode={:auto_highlight}
    on.input={@search = value}
    on.pick={
      on.pick(value)
      @search = ""
    }
  >
    view row(runner) { {runner.label} }
  </combobox.Combobox>
}
