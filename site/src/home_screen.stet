// Every race: those under way, those to come, and then the past ones.
import icons { Icon }
import locale
import ../../share/course { km_text, total_meters }
import ../../src/account
import ../../src/races { Overview }
import ./bib { Bib }
import ./layout { Shell }
import ./phase_badge { PhaseBadge }
import ./welcome { HowItWorks }

view HomeScreen() at "/" in Shell {
  live all = await Server.races.list()
  live is_staff = await Server.account.is_staff()

  <title>"Races"</title>
  <header>
    <hgroup>
      <h1>"Races"</h1>
      <p>"Leave your watch at home. Whoever knows their own pace best wins, however slow."</p>
    </hgroup>
    if @is_staff {
      <a class="button primary" href="/new-race"><Icon name={icons.plus}/>"New race"</a>
    }
  </header>
  if @all.is_empty() {
    <p class="empty">"No races yet. They'll be listed here as soon as an organizer adds one."</p>
  }
  <RaceGroup title="Under way" listed={@all.filter(race => race.phase.is_under_way())}/>
  <RaceGroup title="Coming up" listed={@all.filter(race => race.phase is :entering)}/>
  <RaceGroup title="Called off" listed={@all.filter(race => race.phase is :called_off)}/>
  <RaceGroup title="Results" listed={@all.filter(race => race.phase is :final).reversed()}/>
  <HowItWorks/>
}

view RaceGroup(title: Str, listed: [Overview]) {
  if not listed.is_empty() {
    <div class="stack tight" role="group" aria-label={title}>
      <h2>{title}</h2>
      <ul class="races">
        for race in listed { <RaceCard race={race}/> }
      </ul>
    </div>
  }
}

view RaceCard(race: Overview) {
  <li class="card race">
    <span class="distance">{km_text(total_meters(race.course))}</span>
    <div class="about">
      <h3><a href="/races/{race.id}">{race.name}</a></h3>
      <p class="muted">
        "{locale.date_time(race.starts_at)} · {race.place} · {race.entrants.with_noun("runner", "runners")}"
      </p>
    </div>
    <div class="row">
      if race.my_bib is some(bib) { <span class="row">"Your bib"<Bib number={bib}/></span> }
      if race.is_official { <span class="badge">"You're on the crew"</span> }
      <PhaseBadge phase={race.phase}/>
    </div>
  </li>
}
