// The six tests, each with its price and what it stands to show.
import icons { Icon }
import ../game
import ../rules/guide
import ../rules/specimen { Test, portion_count, portions_to_hatch, spoils }
import ../rules/traits { Trait }
import ../words
import ./next_step { NextStep }
import ./symbols { Badge, Labeled }

pub view Bench() {
  <section class="bench" id="bench" tabindex="-1" aria-label="Tests">
    <Portions/>
    <div class="tests">
      for test in Test.all { <TestCard test={test}/> }
    </div>
    <NextStep/>
  </section>
}

view Portions() {
  live specimen = game.round.specimen

  <div class="portions">
    <ol aria-hidden="true">
      for index, portion in @specimen.portions() key index {
        <li
          class.used={portion is not none}
          class.at-stake={game.at_stake.has(index)}
          class.kept={index >= portion_count - portions_to_hatch}
        >
          if portion is some(test) { <TestIcon test={test}/> }
          if index >= portion_count - portions_to_hatch { <Icon name={icons.sprout}/> }
        </li>
      }
    </ol>
    <p>
      <strong>"{@specimen.spare_portions().with_noun("portion", "portions")} to spare"</strong>
      ", and {portions_to_hatch} to hatch from"
    </p>
  </div>
}

view TestCard(test: Test) {
  live refusal = game.round.specimen.refusal(test)
  live note = game.round.note_on(test.reads)
  live cost = game.round.specimen.cost(test)

  // A card that's really disabled would drop the keyboard's focus as soon as it was pressed.
  <button
    class="plain test"
    class.done={@note is not none}
    class.has-new-price={@cost != test.fair_cost}
    class.threatened={
      @refusal is none and game.considered is some(other) and spoils(other, test.reads)
    }
    id={test.name}
    aria-label={test.label}
    aria-describedby="about-{test.name}"
    aria-disabled={@refusal is not none}
    on.click={game.run(test, event)}
    on.pointerenter={game.consider(test)}
    on.pointerleave={game.consider(none)}
    on.focus={game.consider(test)}
    on.blur={game.consider(none)}
  >
    <span class="name"><TestIcon test={test}/>{test.label}</span>
    <span class="about" id="about-{test.name}">
      <span class="terms">
        <b>{test.reads.label}</b>
        " for {@cost.with_noun("portion", "portions")}"
      </span>
      if @cost != test.fair_cost { <span class="repriced">"usually {test.fair_cost}"</span> }
      if @note is some(note) {
        <span class="result"><Labeled reading={note}/></span>
      } else if @refusal is some(refusal) {
        <span class="excuse">{words.excuse(refusal)}</span>
      } else {
        at_risk = game.round.specimen.put_at_risk(test)
        <span class="risk" class.harmless={at_risk.is_empty()}>{words.warning(at_risk)}</span>
        <Split trait={test.reads}/>
      }
    </span>
  </button>
}

// How many species each possible result would leave.
view Split(trait: Trait) {
  <span class="groups">
    for group in guide.split(game.candidates, trait) {
      size = group.members.size
      <span style.flex-grow={size} role="img" aria-label="{group.reading.word()} leaves {size}">
        <Badge reading={group.reading}/>"{size}"
      </span>
    }
  </span>
}

view TestIcon(test: Test) {
  match test {
    :thin_slice => <Icon name={icons.slice}/>
    :deep_slice => <Icon name={icons.pocket_knife}/>
    :stain => <Icon name={icons.pipette}/>
    :warm => <Icon name={icons.flame}/>
    :short_wait => <Icon name={icons.moon}/>
    :long_wait => <Icon name={icons.hourglass}/>
  }
}
