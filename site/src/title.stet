// The first screen, where a party hauls out on ice that's already finished.
import ./play
import ./rules/levels { Level }

pub view Title(on.help) {
  live level = play.progress.value.level_to_play()
  live stars = Level.all.sum(level => play.progress.value.best(level))

  <section>
    <h1>"A Pan " <i>"of"</i> " Ice"</h1>
    <p class="lead">"The seals are coming. Make each one a bed."</p>
    <p>
      "You have one button. Let the sea lie "
      <b>"calm"</b>
      ", and young ice grows and joins. Raise a "
      <b>"swell"</b> ", and it knocks itself into round, raised-rimmed pancakes."
    </p>
    <div class="buttons">
      <button class="primary" autofocus on.click={play.open(@level)}>
        if @stars == 0 { "Play" } else { "Play level {@level.number()}" }
      </button>
      <button on.click={play.open_new_season()}>"Season"</button>
      <button on.click={on.help()}>"How to play"</button>
    </div>
    if @stars > 0 { <small>"{@stars} of {3 * Level.all.size} stars"</small> }
  </section>
}
