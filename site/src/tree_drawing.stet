// A family tree, drawn with the original at the top and the number of changes on each link.
import unicode
import extra/zoomable { Zoomable }
import ../../share/tree { Tree }
import ./seals { called, letter }
import ./tree_layout { Spot }

// A drawing that's wider than this is shrunk too far to read without zooming.
const readable_width = 560.0

// A drawing asks for its width at this scale, and shrinks if there's less room. It has to ask,
// since a zoomable frame gives a picture no width of its own.
const largest_scale = 1.1

const radius = 16.0

// The room that each version has. `foot` is how far it reaches below its center.
data Spacing { column: F64, row: F64, foot: F64 }

const with_letters = Spacing { column: 56.0, row: 68.0, foot: radius }
const with_names = Spacing { column: 92.0, row: 90.0, foot: radius + 22.0 }

data Point { x: F64, y: F64 }

// `held` is a copy that's waiting for its parent to be picked. Once the `truth` is known, each copy
// is marked as right or wrong.
pub view TreeDrawing(
  tree: Tree,
  texts: [Text],
  names: [Text] = [],
  truth: read Tree? = none,
  held: Int? = none,
  on.pick: Int,
) {
  live spacing = if names.is_empty() { with_letters } else { with_names }
  live layout = tree_layout.lay_out(tree)
  live points = @layout.spots.map(spot => point_at(spot, @spacing))
  live width = F64(@layout.columns) * @spacing.column
  live height = F64(@layout.rows - 1) * @spacing.row + radius + @spacing.foot + 8.0

  <Frame is_large={@width > readable_width}>
    <svg
      class="tree"
      viewBox="0 0 {@width} {@height}"
      width={@width * largest_scale}
      role="img"
      aria-label={description(tree)}
    >
      for version, at in @points key version {
        parent = tree.parent_of(version)
        is_right = if version > 0 { truth.map(it => it.parent_of(version) == parent) } else { none }

        <g class.right={is_right == true} class.wrong={is_right == false}>
          if parent is some(above) {
            from = Point { x: @points[above].x, y: @points[above].y + @spacing.foot }
            <Link version={version} from={from} to={at} cost={tree.link_cost(texts, version)}/>
          }

          // The keyboard has the editor's list, which does all that a click here can.
          <g
            class="node"
            class.original={version == 0}
            class.unplaced={version > 0 and parent is none}
            class.held={held == version}
            data-node={letter(version)}
            role="presentation"
            on.click={on.pick(version)}
          >
            <Node version={version} at={at} name={names.get(version)} is_right={is_right}/>
          </g>
        </g>
      }
    </svg>
  </Frame>
}

view Node(version: Int, at: Point, name: Str?, is_right: Bool?) {
  <circle cx={at.x} cy={at.y} r={radius}/>
  <text class="letter" x={at.x} y={at.y}>{letter(version)}</text>
  if name is some(author) {
    <text class="author" x={at.x} y={at.y + radius + 11.0}>{unicode.truncate(author, 12)}</text>
  }
  if is_right is some(it) {
    <text class="verdict" x={at.x + radius + 9.0} y={at.y}>
      if it { "✓" } else { "✗" }
    </text>
  }
}

view Frame(is_large: Bool, children: view()) {
  if is_large {
    <Zoomable label="The tree"><div class="zoomed">children()</div></Zoomable>
  } else {
    children()
  }
}

view Link(version: Int, from: Point, to: Point, cost: Int) {
  live bend = from.y + 10.0
  live label_y = to.y - radius - 12.0

  <g class="branch" data-link={letter(version)}>
    <path d="M {from.x} {from.y} V {@bend} H {to.x} V {to.y - radius}"/>
    <rect x={to.x - 11.0} y={@label_y - 8.0} width="22" height="16" rx="8"/>
    <text x={to.x} y={@label_y}>"{cost}"</text>
  </g>
}

fn point_at(spot: Spot, spacing: Spacing) -> Point {
  Point { x: (spot.column + 0.5) * spacing.column, y: F64(spot.row) * spacing.row + radius + 4.0 }
}

fn description(tree: Tree) -> Text {
  var links = List<Text>()
  for version in 1..tree.size() {
    if tree.parent_of(version) is some(parent) {
      links.push("{letter(version)} from {called(parent)}")
    }
  }

  if links.is_empty() { "A tree with no links yet" } else { links.join(", ") }
}
