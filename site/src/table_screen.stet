// The first screen, where a grower looks up a standing tree.
import browser
import icons { Icon }
import ../../share/cells { Cell }
import ../../share/measures { Centimeters, Height, Meters, Width }
import ../../share/sizes { TreeSize }
import ../../src/volumes
import ./cell_details { CellDetails }
import ./download_and_print { DownloadAndPrint }
import ./figure_views { FigureBadges }
import ./printout { Printout }
import ./shell { Shell }
import ./table_file
import ./tiles { Legend }
import ./volume_grid { VolumeGrid }

// The tree that's being looked up is kept in the address, so other screens can link to a cell.
view TableScreen(edit width: Centimeters? = none, edit height: Meters? = none) at "/" in Shell {
  live current = await Server.volumes.current()
  live tree_count = @current.cells.sum(cell => cell.tree_count)
  live chosen = size_for(@width, @height)

  fn choose(size: TreeSize) {
    (@width, @height) = (Centimeters.units(size.width * 10), Meters.units(size.height * 10))
  }

  fn download() {
    Files.download(File([table_file.as_csv(@current)], "cedar-volumes.csv"))
  }

  <title>"Cedar volume table"</title>
  <main class="flow">
    <header>
      <hgroup>
        <h1>"Cedar volume table"</h1>
        <p>
          "Cubic meters of wood in one tree, from {@tree_count.with_noun("accepted tree", "accepted trees")}"
        </p>
      </hgroup>
      <div class="row tools">
        <DownloadAndPrint on.download={download()}/>
        <a class="button primary" href="/trees/new">
          <Icon name={icons.plus}/>"Enter a felled tree"
        </a>
      </div>
    </header>
    if @tree_count == 0 {
      <p class="alert">
        "The table fills in as members enter the trees that they fell, and a forester accepts them."
      </p>
    }
    <div class="workbench">
      <div class="card stack lookup">
        <h2>"Look up a standing tree"</h2>
        <div class="pair">
          <label>"Trunk width (cm)" <input inputmode="decimal" value={edit @width}/></label>
          <label>"Height (m)" <input inputmode="decimal" value={edit @height}/></label>
        </div>
        <div role="status" class="answer">
          if @chosen is some(size) {
            <Answer cell={@current.cell(size)}/>
          } else if @width is none or @height is none {
            <p class="muted">
              "Enter its width at breast height and its height, as in 24.5, or choose a cell."
            </p>
          } else {
            <p class="muted">
              "Enter a width from 6 to 152 cm and a height from 3 to 60 m, as in 24.5."
            </p>
          }
        </div>
      </div>
      <div class="stack sheet">
        <div class="stack on-screen">
          <VolumeGrid current={@current} chosen={@chosen} on.choose={choose(value)}/>
        </div>
        <Printout current={@current}/>
        <Legend current={@current}/>
      </div>
      if @chosen is some(size) { <CellDetails current={@current} size={size}/> }
    </div>
  </main>
}

fn size_for(width: Centimeters?, height: Meters?) -> TreeSize? {
  TreeSize.nearest(try Width.of(try width), try Height.of(try height))
}

view Answer(cell: Cell) {
  <p class="muted">"Nearest size: {cell.size.title()}"</p>
  <p class="row">
    <strong>
      if cell.figure.volume() is some(volume) { "{volume} m³" } else { "No figure yet" }
    </strong>
    <FigureBadges cell={cell}/>
  </p>
}
