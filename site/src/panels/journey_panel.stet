// One coconut's story, compared with the shortest chain.
import ../rules/islanders { Islander, meters_between }
import ../session
import ../world/journey { Journey }
import ../world/moral { Moral }
import ../world/names { name_of }
import ./legend { Legend }
import ./porch_lists { Porches, Waiting }

pub view JourneyPanel() {
  if session.world.followed is some(journey) {
    <Story journey={journey}/>
  } else {
    <p>
      "Click any coconut, flying or stranded, to compare its journey with the shortest chain that existed all along."
    </p>
  }
  <div class="row">
    <button class="small" on.click={session.follow_new_coconut()}>"Follow a new coconut"</button>
    if session.world.followed is not none {
      <button class="small ghost" on.click={session.follow(none)}>"Let it go"</button>
    }
  </div>
  if session.world.followed is none {
    if session.listed_porch is some(owner) { <Waiting owner={owner}/> } else { <Porches/> }
  }
}

view Story(journey: Journey) {
  coconut = journey.coconut

  <h2 id="story" tabindex="-1">
    "Coconut {coconut.number.with_commas()}, from {name_of(coconut.sender.id)} to {name_of(coconut.addressee.id)}"
  </h2>
  <p class="standing {journey.standing.name}">{whereabouts(journey)}</p>
  if journey.standing == :stranded {
    <button class="small" on.click={porch_lists.open_at(coconut)}>
      "See all on {name_of(coconut.holder().id)}'s porch"
    </button>
  }
  <div class="comparison">
    <p class="actual">
      <b>"{coconut.handovers.size} "</b>
      if coconut.handovers.size == 1 { "handover " } else { "handovers " }
      if journey.standing == :delivered { "in all" } else { "so far" }
    </p>
    <p class="shortest">
      match journey.shortest {
        some(chain) => { <b>"{chain.size - 1} "</b> "in the shortest chain" }
        none => { <b>"No "</b> "chain all along" }
      }
    </p>
  </div>
  <Descent journey={journey}/>
  <Legend/>
  <p class="moral">{Moral.of(journey).text()}</p>
}

fn kilometers_left(journey: Journey, holder: Islander) -> F64 {
  meters_between(holder.home, journey.coconut.addressee.home) / 1000.0
}

fn whereabouts(journey: Journey) -> Text {
  holder = journey.coconut.holder()
  (name, left) = (name_of(holder.id), kilometers_left(journey, holder).to_fixed(1))
  match journey.standing {
    :traveling => "With {name}, who lives {left} km from the address."
    :stranded => "Stuck on {name}'s porch, {left} km short. {name} knows nobody inside the circle."
    :delivered => "Delivered to {name}."
  }
}

// A chart of how far each of the two still had to go, after each handover.
view Descent(journey: Journey) {
  actual = journey.holders().map(holder => kilometers_left(journey, holder))
  shortest = (journey.shortest else []).map(holder => kilometers_left(journey, holder))
  farthest = max((actual + shortest).max() else 0.0, 0.1)
  (across, up) = (300.0 / F64(max(max(actual.size, shortest.size), 21) - 1), 110.0 / farthest)

  <svg
    class="descent"
    viewBox="-6 -130 314 148"
    role="img"
    aria-label="The distance left after each handover"
  >
    <path class="axes" d="M 0 -116 V 0 H 304"/>
    <text x="0" y="-120">"{farthest.to_fixed(1)} km from the address"</text>
    <text x="304" y="14" text-anchor="end">"handovers →"</text>
    for k in 1..shortest.size {
      <line
        class="shortest"
        x1={F64(k - 1) * across}
        y1={-shortest[k - 1] * up}
        x2={F64(k) * across}
        y2={-shortest[k] * up}
      />
    }
    for k, handover in journey.coconut.handovers key k {
      <line
        class={handover.reach.name}
        x1={F64(k) * across}
        y1={-actual[k] * up}
        x2={F64(k + 1) * across}
        y2={-actual[k + 1] * up}
      />
    }
  </svg>
}
