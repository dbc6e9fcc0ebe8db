// How a cell of the table is drawn, on the screen and on paper, and the legend that explains it.
import icons { Icon }
import ../../share/cells { VolumeTable }
import ../../share/figure { Figure }
import ../../share/sizes { TreeSize }

pub view CellButton(current: VolumeTable, size: TreeSize, ...button) {
  live cell = current.cell(size)
  live is_wanted = current.plan.need_for(@cell) is not none
  live warning = if @cell.is_suspicious { ", suspicious" } else { "" }
  live request = if @is_wanted { ", needs measuring" } else { "" }

  <button
    class="plain tile {kind(@cell.figure)}"
    class.suspicious={@cell.is_suspicious}
    tabindex="-1"
    aria-label="{size.title()}: {@cell.figure.describe()}{@warning}{@request}"
    ...
  >
    if @cell.figure.volume() is some(volume) {
      <b>"{volume}"</b>
      <small>
        if @cell.figure is :estimated(_) {
          "estimate"
        } else {
          {@cell.tree_count.with_noun("tree", "trees")}
        }
      </small>
    }
    if @cell.is_suspicious {
      <small class="flag-word">"suspicious"</small>
      <Icon name={icons.flag} class="flag"/>
    }
    if @is_wanted { <span class="wanted"></span> }
  </button>
}

table kind(figure: Figure) -> Literal {
  :measured(_)  => "measured"
  :estimated(_) => "estimated"
  :blank        => "blank"
}

pub view Legend(current: VolumeTable) {
  cells = current.cells

  <ul class="legend">
    <li>
      <span class="swatch measured"></span>
      <p>
        <b>"{cells.count(cell => cell.figure is :measured(_))} measured"</b>
        "The middle volume of the accepted trees of that size."
      </p>
    </li>
    <li>
      <span class="swatch estimated"></span>
      <p>
        <b>"{cells.count(cell => cell.figure is :estimated(_))} estimated"</b>
        "On a straight line between measured cells of that height."
      </p>
    </li>
    <li>
      <span class="swatch suspicious"><Icon name={icons.flag} class="flag"/></span>
      <p>
        <b>"{cells.count(cell => cell.is_suspicious)} suspicious"</b>
        "A larger tree appears to hold less wood."
      </p>
    </li>
    <li>
      <span class="swatch"><span class="wanted"></span></span>
      <p>
        <b>"{cells.count(cell => current.plan.need_for(cell) is not none)} to measure"</b>
        "Another felled tree of that size would help."
      </p>
    </li>
  </ul>
}
