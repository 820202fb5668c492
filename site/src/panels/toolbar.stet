// The tools, with a line about the one that's in hand.
import icons { Icon }
import ../hand
import ../rules/islanders { Islander }
import ../session
import ../tools { Tool }
import ../world/names { name_of }

pub view Toolbar() {
  <div class="toolbar">
    <p class="hint">{hint()}</p>
    <div class="plate" role="group" aria-label="Tools">
      for tool in Tool.all {
        <button
          class="ghost {tool.name}"
          aria-pressed={hand.tool == tool}
          on.click={hand.choose(tool)}
        >
          <ToolIcon tool={tool}/>
          {tool.label}
        </button>
      }
    </div>
  </div>
}

fn hint() -> Text {
  if hand.tool.reach is not none and session.world.is_web_full() {
    return "There's no room for more friendships. Erase some first."
  }

  if session.world.are_porches_full() {
    return "The porches are full, so painting has stopped. Brush friendships over the red heaps."
  }

  match hand.tool {
    :follow if hand.host is some(host) => "{introduction(host)} Click a coconut to follow it."
    :follow => "Click a coconut to follow it. Drag to pan, and scroll or pinch to zoom."
    :send => match hand.sender {
      none => "Click a hut to send a coconut from it."
      some(sender) => "{name_of(sender.id)} has painted a coconut. Click the hut that it's for."
    }
    :short => "Brush over huts to find them friends within 1.5 km."
    :middling => "Brush over huts to find them friends 1.5 to 5 km away. Try it on a red heap."
    :enormous => "Brush over huts to find them friends more than 5 km away."
    :erase => "Brush over huts to end their friendships. Neighbors stay neighbors."
  }
}

fn introduction(islander: Islander) -> Text {
  book = session.world.post.network.books[islander.id]
  neighbors = book.count(friend => friend.reach == :neighbor)
  friends = if book.size == neighbors {
    "nobody else"
  } else {
    (book.size - neighbors).with_noun("faraway friend", "faraway friends")
  }

  "{name_of(islander.id)} knows {neighbors.with_noun("neighbor", "neighbors")} and {friends}."
}

view ToolIcon(tool: Tool) {
  match tool {
    :follow => <Icon name={icons.mouse_pointer_2}/>
    :send => <Icon name={icons.send}/>
    :short => <ArcIcon span={4}/>
    :middling => <ArcIcon span={9}/>
    :enormous => <ArcIcon span={16}/>
    :erase => <Icon name={icons.eraser}/>
  }
}

view ArcIcon(span: Int) {
  <svg class="arc" viewBox="-20 -16 40 20" aria-hidden="true">
    <path d="M {-span} 0 Q 0 {-span - 9} {span} 0"/>
    <circle cx={-span} r="2.2"/>
    <circle cx={span} r="2.2"/>
  </svg>
}
