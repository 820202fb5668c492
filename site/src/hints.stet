// The lines above the tools.
import ./rules/islanders { Islander }
import ./tools { Tool }
import ./world/names { name_of }
import ./world/world { World }

// `host` lives under the pointer, and `sender` is waiting to be given an address.
pub fn lines(world: World, tool: Tool, host: Islander?, sender: Islander?) -> List<Text> {
  var shown = List<Text>()
  if world.are_porches_full() {
    shown.push(
      "The porches are full, so painting has stopped. Brush friendships over the red heaps."
    )
  }

  shown.push(hint(world, tool, host, sender))
  shown
}

// How much of the race's room is used.
pub fn room(world: World) -> Text {
  "{world.amounts.total().with_commas()} of {world.notebook.race.limit.with_commas()} friendships"
}

fn hint(world: World, tool: Tool, host: Islander?, sender: Islander?) -> Text {
  if tool.reach is not none and world.is_race_full() {
    race = world.notebook.race
    place = if race == :open { "" } else { " in a race of {race.label()}" }
    return "There's no room for more friendships{place}. Erase some first."
  }

  match tool {
    :follow if host is some(islander) =>
      "{introduction(world, islander)} Click a coconut to follow it."
    :follow => "Click a coconut to follow it. Drag to pan, and scroll or pinch to zoom."
    :send => match sender {
      none => "Click a hut to send a coconut from it."
      some(from) => "{name_of(from.id)} has painted a coconut. Click the hut that it's for."
    }
    :short => "Brush over huts to find them friends within 1.5 km."
    :middling => "Brush over huts to find them friends 1.5 to 5 km away. Try it on a red heap."
    :enormous => "Brush over huts to find them friends more than 5 km away."
    :erase => "Brush over huts to end their friendships. Neighbors stay neighbors."
  }
}

fn introduction(world: World, islander: Islander) -> Text {
  book = world.post.network.books[islander.id]
  neighbors = book.count(friend => friend.reach == :neighbor)
  friends = if book.size == neighbors {
    "nobody else"
  } else {
    (book.size - neighbors).with_noun("faraway friend", "faraway friends")
  }

  "{name_of(islander.id)} knows {neighbors.with_noun("neighbor", "neighbors")} and {friends}."
}
