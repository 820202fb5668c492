// The heaps' counts, over the map.
import ../picture/tags { shows_tags, tags_of }
import ../session

// A screen reader gets the same counts from the list of porches, where they have names.
pub view HeapCounts() {
  if not shows_tags(session.viewport) { return }

  <div class="tags" aria-hidden="true">
    for tag in tags_of(session.porches, session.world.post.network.homes, session.viewport) {
      <div
        style.left="{tag.foot.x}px"
        style.top="{tag.foot.y - tag.stalk}px"
        style.height="{tag.stalk}px"
      >
        <b style.width="{tag.size.x}px" style.line-height="{tag.size.y}px">{tag.text}</b>
      </div>
    }
  </div>
}
