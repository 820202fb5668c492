// The count of coconuts, written as the sum that always balances.
import ../session

pub view Ledger() {
  <p class="ledger plate">
    <Count kind="painted" label="painted" count={session.world.post.painted}/>
    <i>" = "</i>
    <Count kind="traveling" label="on the way" count={session.world.post.traveling.size}/>
    <i>" + "</i>
    <Count kind="stranded" label="on porches" count={session.world.post.stranded.size}/>
    <i>" + "</i>
    <Count kind="delivered" label="delivered" count={session.world.post.delivered}/>
  </p>
}

view Count(kind: Literal, label: Str, count: Int) {
  <span class={kind}><b>{count.with_commas()}</b>" "<small>{label}</small></span>
}
