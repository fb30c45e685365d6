// Goes around each of a race's screens.
import icons { Icon }
import locale
import router
import ../../share/course { km_text, total_meters }
import ../../share/race_clock
import ../../src/races { Overview }
import ./layout { Shell }
import ./phase_badge { PhaseBadge }
import ./server_clock { RaceClock }
import ./unsaved_list { UnsavedStamps }
import ./wording { time_of_day, wave_name }

pub view RaceLayout(id: Text, children: view()) at "/races/{id}" in Shell {
  live race = await Server.races.overview(id)

  task follow_clock { await server_clock.follow() }
  task tick_clock { await server_clock.tick() }

  <title>{@race.name}</title>
  <Banner race={@race}/>
  <nav class="race-nav" aria-label="This race">
    <NavLink to="/races/{id}" label={if @race.phase.has_started() { "Standings" } else { "Race" }}/>
    if @race.phase is :entering and not @race.is_official {
      <NavLink to="/races/{id}/prediction" label="My prediction"/>
    }
    if @race.phase.has_started() and @race.my_bib is some(bib) {
      <NavLink to="/races/{id}/runners/{bib}" label="My race"/>
    }
    if @race.may_time {
      <NavLink to="/races/{id}/timing" label="Timing" has_screens_below={true}/>
      <NavLink to="/races/{id}/starts" label="Starts"/>
    }
    if @race.may_manage { <NavLink to="/races/{id}/manage" label="Manage"/> }
  </nav>

  // The timing screens list these, but someone who may no longer time the race can't open those.
  if not @race.may_time { <UnsavedStamps race={@race}/> }
  <div class="stack screen">
    if @race.removed_for is some(reason) {
      <p class="alert warning notes removal" role="status">
        "You were removed from this race: {reason}"
      </p>
    }
    children()
  </div>
}

view Banner(race: Overview) {
  <div class="banner dark">
    <div class="stack">
      <div class="phase"><PhaseBadge phase={server_clock.phase_of(race)}/></div>
      <h1>{race.name}</h1>
      <ul class="facts">
        <li><Icon name={icons.calendar}/>{locale.date_time(race.starts_at)}</li>
        <li><Icon name={icons.map_pin}/>{race.place}</li>
        <li><Icon name={icons.route}/>{km_text(total_meters(race.course))}</li>
        <li><Icon name={icons.users}/>{race.entrants.with_noun("runner", "runners")}</li>
        if own_start(race) is some(words) {
          <li class="own-start"><Icon name={icons.flag}/>{words}</li>
        }
      </ul>
    </div>
    if race.phase is :entering or race.phase.is_under_way() { <RaceClock race={race}/> }
  </div>
}

// Says when this user starts or started, unless everyone does at the gun.
fn own_start(race: Overview) -> Text? {
  if race.phase is :called_off { return none }
  (wave, start) = (wave_name(race, try race.my_wave_id), try race.my_start)
  time = time_of_day(race, start.seconds)
  (to_come, started) = if start.is_set {
    ("You have a separate start, at {time}", "You started at {time}, with a separate start")
  } else if race.waves.size > 1 {
    ("You're in {wave}, starting at {time}", "You're in {wave}, and started at {time}")
  } else if start.seconds > 0 {
    ("Your start is at {time}", "You started at {time}")
  } else {
    return none
  }

  if server_clock.has_come(race_clock.moment_at(race.gun_at, start.seconds)) {
    started
  } else {
    to_come
  }
}

view NavLink(to: Href, label: Str, has_screens_below: Bool = false) {
  live path = "/{router.segments().join("/")}"
  live is_current = @path == "{to}" or (has_screens_below and @path.starts_with("{to}/"))

  <a href={to} aria-current={if @is_current { "page" }}>
    {label}
  </a>
}
