// A family tree, drawn with the original at the top and the number of changes on each link.
import extra/zoomable { Zoomable }
import ../../share/tree { Tree }
import ./seals { called, letter }
import ./tree_layout { Spot }

// A tree that's wider than this many columns is drawn too small to read without zooming.
const readable_columns = 9

const column_width = 56.0
const row_height = 68.0
const radius = 16.0

data Point { x: F64, y: F64 }

// `held` is a copy that's waiting for its parent to be picked.
pub view TreeDrawing(tree: Tree, texts: [Text], held: Int? = none, on.pick: Int) {
  live layout = tree_layout.lay_out(tree)
  live points = @layout.spots.map(spot => point_at(spot))
  live width = F64(@layout.columns) * column_width
  live height = F64(@layout.rows - 1) * row_height + 2.0 * radius + 8.0

  <Frame is_large={@layout.columns > readable_columns}>
    <svg
      class="tree"
      viewBox="0 0 {@width} {@height}"
      style.max-width="{@width * 1.1}px"
      role="img"
      aria-label={description(tree)}
    >
      for version in 1..tree.size() {
        if tree.parent_of(version) is some(parent) {
          <Link
            version={version}
            from={@points[parent]}
            to={@points[version]}
            cost={tree.link_cost(texts, version)}
          />
        }
      }
      for version, at in @points key version {
        <g
          class="node"
          class.original={version == 0}
          class.unplaced={version > 0 and tree.parent_of(version) is none}
          class.held={held == version}
          data-node={letter(version)}
          on.click={on.pick(version)}
        >
          <circle cx={at.x} cy={at.y} r={radius}/>
          <text x={at.x} y={at.y}>{letter(version)}</text>
        </g>
      }
    </svg>
  </Frame>
}

view Frame(is_large: Bool, children: view()) {
  if is_large { <Zoomable label="The tree">children()</Zoomable> } else { children() }
}

view Link(version: Int, from: Point, to: Point, cost: Int) {
  live bend = from.y + radius + 10.0
  live label_y = to.y - radius - 12.0

  <g class="branch" data-link={letter(version)}>
    <path d="M {from.x} {from.y + radius} V {@bend} H {to.x} V {to.y - radius}"/>
    <rect x={to.x - 11.0} y={@label_y - 8.0} width="22" height="16" rx="8"/>
    <text x={to.x} y={@label_y}>"{cost}"</text>
  </g>
}

fn point_at(spot: Spot) -> Point {
  Point { x: (spot.column + 0.5) * column_width, y: F64(spot.row) * row_height + radius + 4.0 }
}

fn description(tree: Tree) -> Text {
  var links = List<Text>()
  for version in 1..tree.size() {
    if tree.parent_of(version) is some(parent) {
      links.push("{letter(version)} from {called(parent)}")
    }
  }

  if links.is_empty() { "A tree with no links yet" } else { links.join(", ") }
}
