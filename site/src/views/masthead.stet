// The top of the page, and the two dialogs that open from it.
import icons { Icon }
import widgets/dialog
import ../game
import ../rules/species { Species, dealt_in }
import ../rules/specimen { portion_count, portions_to_hatch }
import ../rules/weather { Weather }
import ./fungus { Plate }
import ./symbols { WeatherIcon }

type Topic = rules | collection

pub view Masthead() {
  var open: Topic? = none

  <header>
    <h1>"One Egg, " <em>"Forty Fungi"</em></h1>
    <span class="egg-number">"Egg no. {game.egg_number}"</span>
    <span class="weather in-{game.weather.name}">
      <WeatherIcon weather={game.weather}/>"Weather: {game.weather.label}"
    </span>
    <div class="buttons">
      <button class="quiet" on.click={@open = :collection}>
        <Icon name={icons.sprout}/>"Collected: {game.collection.size}"
      </button>
      <button class="quiet mark-total" on.click={@open = :collection}><MarkTotal/></button>
      <button class="quiet" on.click={@open = :rules}>"How to play"</button>
    </div>
  </header>
  match @open {
    some(:rules) => <Leaflet title="How to play" on.close={@open = none}><Rules/></Leaflet>
    some(:collection) => <Leaflet title="Your collection" on.close={@open = none}>
      <Collection/>
    </Leaflet>
    none => {}
  }
}

view Leaflet(title: Str, children: view(), on.close) {
  <dialog.Dialog class="leaf" aria-label={title} on.close={on.close()}>
    <div class="top">
      <h2>{title}</h2>
      <button on.click={on.close()}>"Close"</button>
    </div>
    children()
  </dialog.Dialog>
}

view Rules() {
  <ol>
    <li>
      <strong>"Spend portions on tests. "</strong>
      "The egg has {portion_count}, and needs {portions_to_hatch} to hatch. "
      "A portion that’s sliced, stained or warmed never grows. Nor does one that the slugs eat "
      "while you wait."
    </li>
    <li>
      <strong>"Mind the order. "</strong>
      "Any cut lets the scent escape, and a deep one nips off the tips. Dye hides the color and "
      "the glow. Heat or a long wait makes the skin too tough to stain. You keep what you’ve "
      "already noted."
    </li>
    <li>
      <strong>"Mind the weather. "</strong>
      "From the third egg on, it changes with each egg, and may get there first. Sun spoils the "
      "color, frost the stain, wind the scent, and hail the tips. In wind, a thin slice takes 2 "
      "portions, and waiting three days takes only 1. Fair weather spoils nothing. "
      <Twins/> " The guide still lists them until a result rules them out."
    </li>
    <li>
      <strong>"Study the guide. "</strong>
      "It crosses off each species that a result contradicts. Look for lookalikes among the rest, "
      "and save the test that tells them apart."
    </li>
    <li>
      <strong>"Name it, and watch it hatch. "</strong>
      "You may guess at any time, but you collect a species only if you’ve ruled out all the "
      "others. That also earns it a mark for the egg’s weather. With care, it can be done for "
      "every egg, in any weather."
    </li>
  </ol>
}

view Twins() {
  "Eight species differ from a twin only in their tips, so they never come up in hail, and have no "
  "hail mark."
}

view MarkTotal() {
  "Weather marks: {game.mark_count} of {Weather.all.sum(weather => dealt_in(weather).size)}"
}

view Collection() {
  <p>"You’ve identified {game.collection.size} of the {Species.all.size} species beyond doubt."</p>
  <p class="legend">
    <strong><MarkTotal/></strong>
    for weather in Weather.all {
      <span>
        <span class="mark earned in-{weather.name}"><WeatherIcon weather={weather}/></span>
        {weather.label}
      </span>
    }
  </p>
  <p class="twins"><Twins/></p>
  <ul class="collection">
    for species in Species.all {
      <li class.collected={game.collection.has(species)}>
        if game.collection.has(species) {
          <Plate species={species}/>
        } else {
          <span class="gap" role="img" aria-label="Not collected"><Icon name={icons.egg}/></span>
        }
        <Marks species={species} earned={game.marks_of(species)}/>
        {species.title}
      </li>
    }
  </ul>
}

view Marks(species: Species, earned: [Weather]) {
  <span class="marks">
    for weather in Weather.all if species.is_dealt_in(weather) {
      <span
        class="mark in-{weather.name}"
        class.earned={earned.has(weather)}
        role="img"
        aria-label="{weather.label} mark {if earned.has(weather) { "earned" } else { "missing" }}"
      >
        <WeatherIcon weather={weather}/>
      </span>
    }
  </span>
}
