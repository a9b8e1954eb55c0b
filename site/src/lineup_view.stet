// All the versions of a passage, with their differences highlighted.
import page
import widgets/tabs
import ./changes { Changes }
import ./collation { Cell, Collation, Family }
import ./direction { direction_of }
import ./seals { Seal, all_called, called, letter }

table Tab | label: Str {
  aligned | "Lined up"
  shared  | "Shared mistakes"
  whole   | "One by one"
}

pub view LineupCard(texts: [Text]) {
  var tab = Tab.aligned
  var base = 0
  live collated = collation.collate(texts, @base)

  <section class="card stack">
    <div class="row">
      <tabs.Tabs
        id="lineup"
        aria-label="The versions"
        items={Tab.all}
        selected={@tab}
        on.select={@tab = value}
      >
        view label(it) { {it.label} }
      </tabs.Tabs>
      <label class="base end">
        "Compare with"
        <select value={edit @base}>
          for version in 0..texts.size {
            <option value={version}>{called(version)}</option>
          }
        </select>
      </label>
    </div>
    <tabs.Panel id="lineup">
      match @tab {
        :aligned => <Aligned collated={@collated} texts={texts} base={@base}/>
        :shared => <Families families={@collated.families} base={@base}/>
        :whole => <OneByOne collated={@collated} texts={texts}/>
      }
    </tabs.Panel>
    if @tab is not :shared { <Legend/> }
  </section>
}

// The lines are broken here and not by the browser, so that each can begin with the letters.
view Aligned(collated: Collation, texts: [Text], base: Int) {
  var pixels = 720.0
  live characters = ((@pixels - 40.0) / 7.0).to_int_clamped(10, 200)

  task measure {
    await page.watch_rect("#aligned", box => {
      if box is some(it) and it.width > 0.0 { @pixels = it.width }
    })
  }

  <div id="aligned" class="aligned" dir={direction_of(texts[0])}>
    for number, line in collated.lines(@characters) key number {
      <table aria-label="Line {number + 1}">
        <tbody>
          for version in 0..texts.size {
            <tr class.is-base={version == base} data-version={letter(version)}>
              <th scope="row"><Seal version={version}/></th>
              for i, column in line key i {
                <td>
                  if column[version] is some(cell) {
                    <Word cell={cell} families={collated.families}/>
                  }
                </td>
              }
              <td class="rest"></td>
            </tr>
          }
        </tbody>
      </table>
    }
  </div>
}

view OneByOne(collated: Collation, texts: [Text]) {
  <ul class="list">
    for version in 0..texts.size {
      <li dir={direction_of(texts[version])}>
        <Seal version={version}/>
        <p class="whole" data-version={letter(version)}>
          for i, cell in collated.row(version) key i {
            <Word cell={cell} families={collated.families}/>
            " "
          }
        </p>
      </li>
    }
  </ul>
}

view Families(families: [Family], base: Int) {
  if families.is_empty() {
    <p class="empty">"No two versions differ from {called(base)} in the same way."</p>
  } else {
    <p class="muted">
      "Versions that differ from {called(base)} in the same way are likely to be kin."
    </p>
  }
  <ul class="list families">
    for i, family in families key i {
      <li>
        <span class="kin" data-hue={hue(i)}>
          for version in family.versions { <Seal version={version}/> }
        </span>
        <div><Changes steps={family.mistakes}/></div>
      </li>
    }
  </ul>
}

// A shared mistake has its family's color.
view Word(cell: Cell, families: [Family]) {
  live family = families.find_where(it => it.versions == cell.shared_by)
  live tip = "{what_happened(cell)} in {all_called(cell.shared_by)}"

  match cell.step {
    :keep(_) => "{cell.written}"
    :replace(_, _) => <mark data-hue={@family.map(hue)} data-tip={@tip}>{cell.written}</mark>
    :insert(_) => <ins data-hue={@family.map(hue)} data-tip={@tip}>{cell.written}</ins>
    :delete(_) => <del data-hue={@family.map(hue)} data-tip={@tip}>{cell.written}</del>
  }
}

fn what_happened(cell: Cell) -> Text {
  match cell.step {
    :keep(_) => "Kept"
    :replace(from, _) => "Replaces “{from}”"
    :insert(_) => "Added"
    :delete(_) => "Left out"
  }
}

// The look has six hues.
fn hue(family: Size) -> Int { family % 6 + 1 }

view Legend() {
  <p class="legend muted">
    <mark>"replaced"</mark>
    <ins>"added"</ins>
    <del>"left out"</del>
    <span><mark data-hue="1">"A color"</mark>" marks a mistake that's shared."</span>
  </p>
}
