// The table on paper, in bands that each fit across an A4 sheet.
import ../../share/cells { VolumeTable }
import ../../share/sizes { Extent, TreeSize, band_columns }
import ./tiles { CellButton }

pub view Printout(current: VolumeTable) {
  <div class="printout" style.--room="{band_columns}">
    for band in current.extent.bands() key band.narrowest { <Band current={current} band={band}/> }
  </div>
}

// A browser repeats a table's head on each sheet.
view Band(current: VolumeTable, band: Extent) {
  live widths = band.widths()

  <table style.--columns="{@widths.size}">
    <colgroup><col class="heights"/></colgroup>
    <thead>
      <tr><th class="axis" colspan={@widths.size + 1}>"Trunk width at breast height"</th></tr>
      <tr>
        <th>"Height"</th>
        for width in @widths { <th>"{width} cm"</th> }
      </tr>
    </thead>
    <tbody>
      for height in band.heights() {
        <tr>
          <th>"{height} m"</th>
          for width in @widths {
            <td><CellButton current={current} size={TreeSize { width, height }}/></td>
          }
        </tr>
      }
    </tbody>
  </table>
}
