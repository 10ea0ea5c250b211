// What a swap would take out, and what it would do to each word's need.
import icons { Icon }
import ../destination
import ../review
import ../rules/board { Card }
import ../rules/swap_gains { Effect, Place }
import ../state
import ./samoan { Samoan }

// This goes just above the Swap button, so that she can't reach that without seeing it.
pub view Outgoing(card: Card, place: Place) {
  live losing = place.effects(state.coverage, card).filter(effect => effect.loses_last_example)

  <p class="outgoing">
    <small class="muted">"Swap takes out"</small>
    <Samoan card={place.card}/>
    <i>{place.card.sentence.english}</i>
  </p>
  if not @losing.is_empty() {
    <p class="losing">
      <span class="samoan" lang="sm">{@losing.map(effect => effect.entry.written).join(", ")}</span>
      " "
      <strong>
        <Icon name={icons.triangle_alert}/>
        if @losing.size == 1 {
          "would lose its last example"
        } else {
          "would lose their last examples"
        }
      </strong>
    </p>
  }
}

pub view SwapPanel(card: Card, place: Place) {
  live effects = place.effects(state.coverage, card)

  <section class="swap" aria-label="Swap" tabindex="-1">
    <h2>"Gain of {signed(place.gain(state.coverage, card))} in Lesson {place.lesson}"</h2>
    if @effects.is_empty() { <p class="muted">"No word’s need would change."</p> }
    <ul class="effects">
      for effect in @effects key effect.entry.key() { <EffectRow effect={effect}/> }
    </ul>
    if destination.open_places.size > 1 { <Choices card={card} place={place}/> }
  </section>
}

// The whole set is drawn only when she asks, so that a large one doesn't slow a search.
view Choices(card: Card, place: Place) {
  if not destination.has_chosen_full_lesson {
    <button class="link" on.click={destination.choose_full_lesson(card.id, place.lesson)}>
      "Take out another instead"
    </button>
    return
  }

  <div class="choices" role="group" aria-label="Sentence to take out">
    <h3>"Choose which to take out"</h3>
    for choice in destination.open_places {
      <button
        class="plain"
        aria-pressed={choice.card_index == place.card_index}
        on.click={destination.choose_full_lesson(card.id, choice.lesson, outgoing: choice.card.id)}
      >
        <Samoan card={choice.card}/>
        " "
        <small class="muted">"gain {signed(choice.gain(state.coverage, card))}"</small>
      </button>
    }
  </div>
}

view EffectRow(effect: Effect) {
  <li class.last={effect.loses_last_example}>
    <span class="samoan" lang="sm">{effect.entry.written}</span>
    " "
    <small class.success={effect.rise < 0}>
      if effect.rise < 0 { "need falls by {-effect.rise}" } else { "need rises by {effect.rise}" }
    </small>
    if effect.loses_last_example {
      " " <strong><Icon name={icons.triangle_alert}/>"would lose its last example"</strong>
    }
  </li>
}

fn signed(gain: Int) -> Text {
  if gain < 0 { "−{-gain}" } else { "{gain}" }
}
