// The tools, with a hint about the one that's in hand.
import icons { Icon }
import ../aim
import ../hand
import ../hints
import ../picks
import ../session
import ../tools { Tool }

pub view Toolbar() {
  <div class="toolbar">
    for line in hints.lines(session.world, hand.tool, hand.host, picks.sender) {
      <p class="hint">{line}</p>
    }
    if aim.cross is not none {
      <p class="steering">"Shift and the arrows move the cross, and Enter clicks."</p>
    }
    <div class="plate" role="group" aria-label="Tools">
      <small class="room" class.full={session.world.is_race_full()}>
        {hints.room(session.world)}
      </small>
      for tool in Tool.all {
        <button
          class="ghost {tool.name}"
          aria-pressed={hand.tool == tool}
          on.click={hand.choose(tool)}
        >
          <ToolIcon tool={tool}/>
          {tool.label}
        </button>
      }
      <button class="ghost undo" disabled={not hand.can_undo} on.click={hand.undo()}>
        <Icon name={icons.undo_2}/>
        "Undo"
      </button>
    </div>
  </div>
}

view ToolIcon(tool: Tool) {
  match tool {
    :follow => <Icon name={icons.mouse_pointer_2}/>
    :send => <Icon name={icons.send}/>
    :short => <ArcIcon span={4}/>
    :middling => <ArcIcon span={9}/>
    :enormous => <ArcIcon span={16}/>
    :erase => <Icon name={icons.eraser}/>
  }
}

view ArcIcon(span: Int) {
  <svg class="arc" viewBox="-20 -16 40 20" aria-hidden="true">
    <path d="M {-span} 0 Q 0 {-span - 9} {span} 0"/>
    <circle cx={-span} r="2.2"/>
    <circle cx={span} r="2.2"/>
  </svg>
}
