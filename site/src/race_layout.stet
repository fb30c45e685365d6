// Goes around each of a race's screens.
import icons { Icon }
import locale
import router
import ../../share/course { km_text, total_meters }
import ../../src/races { Overview }
import ./layout { Shell }
import ./phase_badge { PhaseBadge }
import ./server_clock { RaceClock }

pub view RaceLayout(id: Text, children: view()) at "/races/{id}" in Shell {
  live race = await Server.races.overview(id)

  task follow_clock { await server_clock.follow() }

  <title>{@race.name}</title>
  <Banner race={@race}/>
  <nav class="race-nav" aria-label="This race">
    <NavLink
      id={id}
      screen=""
      label={if @race.phase.has_started() { "Standings" } else { "Race" }}
    />
    if @race.phase is :entering and not @race.is_official {
      <NavLink id={id} screen="prediction" label="My prediction"/>
    }
    if @race.may_time { <NavLink id={id} screen="timing" label="Timing"/> }
    if @race.may_manage { <NavLink id={id} screen="manage" label="Manage"/> }
  </nav>
  children()
}

view Banner(race: Overview) {
  <div class="banner dark">
    <div class="stack">
      <div><PhaseBadge phase={race.phase}/></div>
      <h1>{race.name}</h1>
      <ul class="facts">
        <li><Icon name={icons.calendar}/>{locale.date_time(race.starts_at)}</li>
        <li><Icon name={icons.map_pin}/>{race.place}</li>
        <li><Icon name={icons.route}/>{km_text(total_meters(race.course))}</li>
        <li><Icon name={icons.users}/>{race.entrants.with_noun("runner", "runners")}</li>
      </ul>
    </div>
    if race.phase is :entering | :running { <RaceClock race={race}/> }
  </div>
}

view NavLink(id: Str, screen: Literal, label: Str) {
  live is_current = (router.segments().get(2) else "") == screen
  live address: Href = if screen == "" { "/races/{id}" } else { "/races/{id}/{screen}" }

  <a href={@address} aria-current={if @is_current { "page" }}>
    {label}
  </a>
}
