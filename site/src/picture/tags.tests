import extra/gestures { Motion }
import ../rules/villages { Villager, strangers }

// The whole village is in the middle of a phone's screen, where its huts are 20 pixels apart.
fn close_up(homes: Homes, zoom: F64) -> Viewport {
  var viewport = Viewport.around(homes)
  viewport.resize(vec2(165, 900))
  viewport.follow(Motion { x: 0.0, y: 0.0, scale: zoom })
  viewport.look_at(vec2(150, 150))
  viewport
}

test "counts show from a zoom of 16" {
  homes = strangers().homes
  expect shows_tags(close_up(homes, 16.0)) and not shows_tags(close_up(homes, 15.9))
}

type Count = Int where 1 <= it <= 20_000

test "each heap of two or more has its count over its porch, and no count covers another" (
  heaps: List<(Villager, Count)>,
) {
  homes = strangers().homes
  viewport = close_up(homes, 16.0)
  counts = Map.of(heaps, ((villager, count)) => (villager.id(), count))
  tags = tags_of(counts.map((owner, count) => Porch { owner, name: "", count }), homes, viewport)
  expect tags.map(tag => (tag.owner, tag.text)).sorted()
    == counts
      .map((owner, count) => (owner, count.with_commas()))
      .filter(((_, text)) => text != "1")
      .sorted()

  for k, tag in tags {
    expect (viewport.on_map(tag.foot) - point_of(homes[tag.owner])).length() < 0.1
    for other in tags[..k] {
      (across, up) =
        (tag.foot.x - other.foot.x, (tag.foot.y - tag.stalk) - (other.foot.y - other.stalk))
      expect across.abs() * 2 > tag.size.x + other.size.x - 0.01 or up.abs() > tag.size.y - 0.01
    }
  }
}
